.verdict { display: inline-flex; align-items: center; gap: .5rem }
