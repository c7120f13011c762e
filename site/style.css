@import "stet/look";

/* The look is a music publisher's: warm paper, black ink, and the dark blue of a bound edition. */
@palette { color: #27477a; gray: warm }

:root {
  --font-heading: "Iowan Old Style", "Palatino Linotype", Palatino, Georgia, "Liberation Serif", serif;
  --radius: 6px;
}

.brand { font-family: var(--font-heading); font-size: 1.25rem }
.me { display: flex; align-items: center; gap: .5rem; color: inherit; text-decoration: none; line-height: 1.2 }
.me small { display: block; text-transform: capitalize }
.short-form { max-width: 30rem }
.two-lines small { display: block; color: var(--muted-foreground) }

/* Signing in */
.sign-in { width: 100%; max-width: 24rem; margin-inline: auto }
.signed-out { visibility: hidden }
.sign-in-again { width: 26rem; border: 0; background: none; box-shadow: none }
.sign-in-again[open] { display: grid; gap: 1rem }
.sign-in-again > .row { order: -1 }
.sign-in-again::backdrop { background: var(--background) }
fieldset[name=code] { display: contents }
