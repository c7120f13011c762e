@import "stet/look";

/* The look is a music publisher's: warm paper, black ink, and the dark blue of a bound edition. */
@palette { color: #27477a; gray: warm }

:root {
  --font-heading: "Iowan Old Style", "Palatino Linotype", Palatino, Georgia, "Liberation Serif", serif;
  --drawn: light-dark(#b4451f, #f0926d);  /* the editor's red pencil */
  --radius: 6px;
}

/* A grade's color darkens as its page fills with ink. */
.grade-open { --grade: #f6edd3; --on-grade: #3d3420 }
.grade-light { --grade: #cfe3cf; --on-grade: #1f3a2a }
.grade-moderate { --grade: #86bcc0; --on-grade: #0f2f36 }
.grade-dense { --grade: #3c74a3; --on-grade: #fff }
.grade-crowded { --grade: light-dark(#232f5c, #3b3f8c); --on-grade: #fff }

.brand { font-family: var(--font-heading); font-size: 1.25rem }
.me { display: flex; align-items: center; gap: .5rem; color: inherit; text-decoration: none; line-height: 1.2 }
.me small { display: block; text-transform: capitalize }
.back { display: inline-flex; align-items: center; gap: .3rem; text-decoration: none }
.short-form { max-width: 30rem }
.pairs { display: grid; grid-template-columns: 1fr 1fr; gap: 1rem }
.two-lines small { display: block; color: var(--muted-foreground) }

.with-aside { display: grid; grid-template-columns: minmax(0, 1fr) 18rem; gap: 2.5rem; align-items: start }
@media (max-width: 52rem) { .with-aside { grid-template-columns: minmax(0, 1fr) } }

/* A score's pages, as little sheets in their grades' colors. */
.page-map { display: grid; grid-template-columns: repeat(auto-fill, minmax(2.1rem, 1fr)); gap: .35rem; margin: 0; padding: 0; list-style: none }

.tile {
  display: grid;
  grid-template-rows: auto 1fr;
  place-items: center;
  aspect-ratio: 3 / 4;
  margin: 0;
  padding: .15rem 0;
  border: 1px solid #0002;
  border-radius: 3px;
  background: var(--grade);
  color: var(--on-grade);
  line-height: 1;
}

.tile small { color: inherit; font-size: .65rem }
.tile.grade-none { border: 1px dashed var(--input); background: none; color: var(--muted-foreground) }

/* A short list of names and their values. */
.facts { display: grid; gap: .4rem; margin: 0 }
.facts > div { display: flex; align-items: center; justify-content: space-between; gap: 1rem }
.facts dt { display: flex; align-items: center; gap: .5rem; color: var(--muted-foreground) }
.facts dd { margin: 0; text-align: end; overflow-wrap: anywhere }

/* A line between the people in a list, so that a name can't pass for another choice. */
.person-option { padding-block: .4rem; border-radius: 0 }
.person-option + .person-option { border-top: 1px solid var(--border) }

/* Signing in */
.sign-in { width: 100%; max-width: 24rem; margin-inline: auto }
.signed-out { visibility: hidden }
.sign-in-again { width: 26rem; border: 0; background: none; box-shadow: none }
.sign-in-again[open] { display: grid; gap: 1rem }
.sign-in-again > .row { order: -1 }
.sign-in-again::backdrop { background: var(--background) }
fieldset[name=code] { display: contents }
