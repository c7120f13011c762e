.errands { display: grid; grid-template-columns: repeat(auto-fill, minmax(16rem, 1fr)); gap: 1rem; padding: 0; list-style: none }
.errands li { display: grid; margin: 0 }
.errands a { display: grid; align-content: start; gap: .1rem; padding: .9rem 1.1rem; border-inline-start: 4px solid var(--primary); color: inherit; text-decoration: none }
.errands a:hover { border-color: var(--primary) }
.errands small { color: var(--primary-text); font-weight: 600 }
.errands strong { font: 600 1.25rem var(--font-heading) }
.errands span { color: var(--muted-foreground); overflow-wrap: anywhere }
.errands, .stats { margin-bottom: 2rem }
