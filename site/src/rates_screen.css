.rate-card {
  display: grid;
  grid-template-columns: repeat(auto-fit, minmax(11.5rem, 1fr));
  gap: 1rem;
  padding: 0;
  list-style: none;
}

.rate-card li { display: flex; flex-direction: column; gap: .6rem; margin: 0 }
.rate-card h2 { display: flex; align-items: center; gap: .5rem }
.price { margin-top: auto; font: 600 1.6rem var(--font-heading) }
section h2 { margin-bottom: 1rem }
