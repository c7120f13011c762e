.errands { display: grid; grid-template-columns: repeat(auto-fill, minmax(16rem, 1fr)); gap: 1rem; padding: 0; list-style: none }
.errands li { display: grid; margin: 0 }
.errands a { display: grid; align-content: start; gap: .1rem; padding: .9rem 1.1rem; border-inline-start: 4px solid var(--primary); color: inherit; text-decoration: none }
.errands a:hover { border-color: var(--primary) }
.errands small { color: var(--primary-text); font-weight: 600 }
.errands strong { font: 600 1.25rem var(--font-heading) }
.errands span { color: var(--muted-foreground); overflow-wrap: anywhere }
.errands, .totals { margin-bottom: 2rem }
.totals p { max-width: none; margin: .75rem 0 0 }

/* The longest total has a row to itself on a phone, and the others pair up under it. */
@media (max-width: 40rem) { .in-progress { grid-column: 1 / -1 } }
