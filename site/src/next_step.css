.next-step { display: flex; flex-wrap: wrap; align-items: center; gap: 1rem }
.next-step > div:first-child { flex: 1 1 20rem; overflow-wrap: anywhere }
.next-step > div > p { margin-top: .25rem; color: var(--muted-foreground) }
.yours { border-color: var(--primary); border-inline-start-width: 4px }
