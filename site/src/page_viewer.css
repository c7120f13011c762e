figure { margin: 0; padding: .5rem 1rem 1rem; border-radius: var(--radius); background: var(--muted) }
figcaption { justify-content: space-between; margin: 0 0 .5rem; color: var(--foreground) }

.picture { height: min(68vh, 44rem) }

/* A page is often exported with no paper behind its ink. */
.picture img { background: #fff; color: #000 }

/* Empty staves stand in for a page that has no picture. */
.blank-page {
  display: grid;
  place-items: center;
  height: min(68vh, 44rem);
  aspect-ratio: 3 / 4;
  max-width: 100%;
  margin-inline: auto;
  padding: 2.5rem 2rem;
  background:
    repeating-linear-gradient(transparent 0 30px, #fffdf8 30px 63px) content-box,
    repeating-linear-gradient(#d9d2c3 0 1px, transparent 1px 7px) content-box,
    #fffdf8;
  box-shadow: 0 1px 4px #0003;
}

.blank-page p { max-width: 16rem; padding: 1rem; background: #fffdf8; color: #5c5546; text-align: center }

@media (max-width: 56rem) {
  .picture { height: 38vh }
  .blank-page { width: 100%; height: 8rem; padding: 0 1rem; aspect-ratio: auto }
}
