.free { color: var(--free) }
.blocked { color: var(--blocked) }
.booked { color: var(--booked) }

.tally-bar { display: flex; width: 100%; height: 0.4rem; overflow: hidden; border-radius: 1rem; background: var(--muted); print-color-adjust: exact }
.tally-bar .free { background: var(--free-fill) }
.tally-bar .blocked { background: var(--blocked-fill) }
.tally-bar .booked { background: var(--booked) }

.figures { display: grid; grid-template-columns: 1fr 1fr; gap: 0.25rem 0.15rem; justify-items: center; width: 100%; padding: 0.8rem 0.3rem 0.7rem; font-size: 0.75rem; font-weight: 600 }
.figures > :is(b, .tally-bar) { grid-column: 1 / -1 }
.figures > b { font-size: 1.35rem; line-height: 1.2; white-space: nowrap }
.figures > b::after { content: " free"; font-size: 0.7rem; font-weight: 400 }
.figures > :is(.booked, .blocked), .legend > span { display: flex; align-items: center }
.figures > span.is-zero { color: var(--muted-foreground); font-weight: 400 }
.figures > span.is-zero :global(svg) { opacity: 0.25 }
.figures > b.is-zero { color: var(--destructive) }
.figures :global(svg), .legend :global(svg) { width: 0.9em; height: 0.9em; margin-inline-end: 0.2em; fill: currentColor }

.legend { display: flex; gap: 1.1rem; margin-inline-start: auto; font-size: 0.85rem; font-weight: 500 }
