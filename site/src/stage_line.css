ol {
  --bar: linear-gradient(var(--input) 0 0);
  display: flex;
  margin: 0;
  padding: 0;
  list-style: none;
  background:
    repeating-linear-gradient(var(--border) 0 1px, transparent 1px 6px) 0 10px / 100% 25px no-repeat,
    var(--bar) 0 10px / 1px 25px no-repeat;
}

li {
  flex: 1;
  margin: 0;
  background: var(--bar) 100% 10px / 1px 25px no-repeat;
  color: var(--muted-foreground);
  font-size: .85rem;
  line-height: 1.2;
  text-align: center;
}

li:last-child { background: var(--bar) 100% 10px / 3px 25px no-repeat, var(--bar) calc(100% - 6px) 10px / 1px 25px no-repeat }
svg { display: block; height: 42px; margin-inline: auto; overflow: visible; fill: none; stroke: currentColor; stroke-width: 1.2 }
.reached { color: var(--foreground) }
.reached ellipse { fill: currentColor }
[aria-current] { color: var(--primary-text); font-weight: 700 }

/* A fee that's held, released and then fully graded takes seven bars. */
@media (max-width: 26rem) { ol:has(li:nth-child(7)) li { font-size: .7rem } }
