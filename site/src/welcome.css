.welcome {
  display: grid;
  grid-template-columns: minmax(0, 1fr) 23rem;
  align-content: center;
  gap: 2rem 4rem;
  max-width: 70rem;
  min-height: 100dvh;
  margin-inline: auto;
  padding: 2rem 1.25rem;
}

.form { grid-row: span 2; align-self: center }
h1 { font-size: 3.5rem; line-height: 1.1 }
hgroup p { font-size: 1.15rem }
.bars { display: grid; grid-template-columns: repeat(5, 1fr) }

@media (max-width: 52rem) { .welcome { grid-template-columns: minmax(0, 1fr) } }
