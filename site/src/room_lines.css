.room-lines { display: grid; gap: 0 }
.room-lines > small { margin-bottom: 0.6rem }
.form-line { display: grid; grid-template-columns: 1fr var(--field-columns); gap: 0.75rem; align-items: center; padding-block: 0.6rem; border-top: 1px solid var(--border) }
