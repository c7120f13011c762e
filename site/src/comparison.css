.comparison { --gap: .25rem }
.comparison :global(:is(th, td):first-child) { padding-inline: 0; text-align: start; white-space: nowrap }

@media (max-width: 40rem) { .comparison :global(:is(th, td)) { padding-inline: 0 .25rem; font-size: .8rem } }
