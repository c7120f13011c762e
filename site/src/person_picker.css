label > :global(*), label :global(input) { width: 100% }
.chosen { margin-top: .5rem; padding-inline-start: .8rem; border-inline-start: 2px solid var(--primary) }
