label > :global(*), label :global(input) { width: 100% }
