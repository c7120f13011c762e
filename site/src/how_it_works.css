.steps { display: grid; grid-template-columns: repeat(auto-fit, minmax(14rem, 1fr)); gap: 1.25rem 2rem; padding: 0; list-style: none; counter-reset: step }
li { position: relative; margin: 0; padding-inline-start: 2.4rem; color: var(--muted-foreground) }
strong { color: var(--foreground) }

/* The steps are numbered in boxes, as rehearsal marks are. */
li::before {
  content: counter(step);
  counter-increment: step;
  position: absolute;
  inset-inline-start: 0;
  width: 1.6rem;
  border: 1.5px solid;
  color: var(--foreground);
  font: 700 1rem/1.4rem var(--font-heading);
  text-align: center;
}
