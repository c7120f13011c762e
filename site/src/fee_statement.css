.statement .fee { color: var(--foreground); font: 600 2.6rem/1.15 var(--font-heading) }

.working {
  display: flex;
  flex-wrap: wrap;
  align-items: center;
  justify-content: center;
  gap: .5rem .9rem;
  padding: 1rem;
  border-radius: var(--radius);
  background: var(--muted);
}

.term { display: grid; justify-items: center; line-height: 1.3; text-align: center }
.term b { font-size: 1.15rem }
.sign { color: var(--muted-foreground); font-size: 1.4rem }
.fraction .term:last-child { margin-top: .4rem; padding-top: .4rem; border-top: 1.5px solid }

@media (max-width: 40rem) { .working { flex-direction: column; gap: 0 } }
