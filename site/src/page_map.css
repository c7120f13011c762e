.page-map { grid-template-columns: repeat(auto-fill, minmax(2.6rem, 1fr)); gap: .55rem }
.drawn { box-shadow: 0 0 0 2px var(--background), 0 0 0 4px var(--drawn) }
li { margin: 0 }
.tile { position: relative; overflow: hidden; text-decoration: none }
.tile:has(i) { padding-bottom: 0 }

i {
  justify-self: stretch;
  padding: .15rem;
  border-top: 1px solid var(--background);
  background: var(--grade);
  color: var(--on-grade);
  font-size: .75rem;
  font-style: normal;
  text-align: center;
}
