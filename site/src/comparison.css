.comparison { --gap: .25rem }
.comparison :global(:is(th, td):first-child) { padding-inline: 0; text-align: start; white-space: nowrap }
