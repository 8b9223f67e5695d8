.season-form { max-width: 38rem }
.season-lines { display: grid; gap: 0 }
.season-lines > small { margin-bottom: 0.6rem }
.season-line { display: grid; grid-template-columns: 1fr repeat(2, min(7rem, 27%)); gap: 0.75rem; align-items: center; padding-block: 0.6rem; border-top: 1px solid var(--border); overflow-wrap: anywhere }
