.grade-mark {
  display: inline-grid;
  place-items: center;
  flex: none;
  width: 1.6rem;
  height: 1.6rem;
  border-radius: 4px;
  background: var(--grade);
  color: var(--on-grade);
  font: 600 .85rem/1 var(--font-sans);
}

.verdict { display: inline-flex; align-items: center; gap: .5rem; white-space: nowrap }

.specimen { display: block; width: 100%; fill: none; stroke: currentColor; stroke-width: .8 }
.staff { stroke-width: .5; opacity: .6 }
.beam { stroke-width: 2.4 }
ellipse { fill: currentColor }
.hollow { fill: none; stroke-width: 1.2 }
