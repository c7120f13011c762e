.score-body, aside { --gap: 2rem }
aside > div { --gap: .6rem; font-size: .92rem }
.terms > div { align-items: baseline }
aside h2 { font-size: 1.1rem }

.history { display: grid; gap: .7rem; margin: 0; padding: 0; list-style: none }
.history li { margin: 0; padding-inline-start: .8rem; border-inline-start: 2px solid var(--border) }
.history p { margin: 0 }
.history :global(time) { font-size: .8rem }
blockquote { margin: .25rem 0; padding: 0; border: 0; font-style: italic; white-space: pre-line; overflow-wrap: anywhere }

/* A name or an address may be one long word. */
.engraver, .history p { overflow-wrap: anywhere }
