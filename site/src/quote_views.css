.quotes { display: grid; gap: 0.5rem }
.quote {
  display: grid;
  grid-template-columns: auto 1fr auto;
  align-items: center;
  gap: 0.1rem 0.9rem;
  width: 100%;
  padding: 0.6rem 1rem;
  border: 1px solid var(--border);
  border-radius: var(--radius);
  background: var(--card);
  cursor: pointer;
}
.quote:hover { border-color: var(--primary) }
.quote:has(:checked) { border-color: var(--primary); box-shadow: 0 0 0 1px var(--primary) }
.is-refused { background: var(--muted); color: var(--muted-foreground) }
.held-for { grid-column: 2 / -1; color: var(--blocked); font-weight: 400; text-align: end }
.quote-price { max-width: 12rem; text-align: end; overflow-wrap: break-word; font-variant-numeric: tabular-nums }
.under.from-block { color: var(--blocked) }
