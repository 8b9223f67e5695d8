.jump { width: auto }
.scroller { overflow-x: auto; border: 1px solid var(--border); border-radius: var(--radius); background: var(--card) }
.calendar { width: 100%; min-width: 59.5rem; table-layout: fixed; border-collapse: separate; border-spacing: 0 }
.calendar :is(td, th) { padding: 0; text-align: center; vertical-align: middle }
.calendar th:first-child { position: sticky; inset-inline-start: 0; z-index: 1; width: 8rem; padding: 0.25rem 0.75rem; border-inline-end: 1px solid var(--border); background: var(--card); text-align: start; white-space: normal; overflow-wrap: anywhere }
.calendar thead th { padding-block: 0.5rem; line-height: 1.2 }
thead small { display: block; font-weight: 400 }
thead b { display: inline-grid; place-items: center; width: 1.8rem; height: 1.8rem; margin-block: 0.15rem; border-radius: 50%; color: var(--foreground); font-size: 1.05rem }
[aria-current] b { background: var(--primary); color: var(--primary-foreground) }
.weekend { background: color-mix(in oklab, var(--muted) 70%, transparent) }
.has-block { background: var(--blocked-wash) }

.room th, tfoot th { color: var(--foreground); font-weight: 600 }
.room button { display: block; width: 100%; padding: 0; cursor: pointer }
.room button:hover { box-shadow: inset 0 0 0 2px var(--primary); border-radius: var(--radius) }
tfoot :is(td, th) { border-top: 2px solid var(--border); border-bottom: 0 }

.wedding th { color: var(--blocked); font-size: 0.8rem; font-weight: 550 }
.wedding a { display: block; margin: 0.3rem 0.15rem; padding: 0.2rem 0; overflow: hidden; border-radius: 1rem; background: var(--blocked-wash); color: var(--blocked); font-size: 0.72rem; font-weight: 550; text-decoration: none; text-overflow: ellipsis; white-space: nowrap }
.wedding a.is-released { background: var(--muted); color: var(--muted-foreground) }
