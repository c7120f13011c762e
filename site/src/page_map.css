.page-map { grid-template-columns: repeat(auto-fill, minmax(2.6rem, 1fr)); gap: .55rem }
.drawn { box-shadow: 0 0 0 2px var(--background), 0 0 0 4px var(--drawn) }
