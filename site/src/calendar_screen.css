.jump { width: auto }
.scroller { overflow-x: auto; border: 1px solid var(--border); border-radius: var(--radius); background: var(--card) }
.calendar { width: 100%; border-collapse: separate; border-spacing: 0 }
.calendar :is(td, th) { padding: 0; text-align: center; vertical-align: middle }
.calendar th:first-child { position: sticky; inset-inline-start: 0; z-index: 1; width: 8rem; min-width: 8rem; padding: 0.25rem 0.75rem; border-inline-end: 1px solid var(--border); background: var(--card); text-align: start; white-space: normal; overflow-wrap: anywhere }
/* A night's column grows to fit a long price. */
.calendar thead th { min-width: 3.675rem; padding-block: 0.5rem; line-height: 1.2 }
thead small { display: block; font-weight: 400 }
thead b { display: inline-grid; place-items: center; width: 1.8rem; height: 1.8rem; margin-block: 0.15rem; border-radius: 50%; color: var(--foreground); font-size: 1.05rem }
[aria-current] b { background: var(--primary); color: var(--primary-foreground) }
.weekend { background: color-mix(in oklab, var(--muted) 70%, transparent) }
.has-block { background: var(--blocked-wash) }

.room th, tfoot th { color: var(--foreground); font-weight: 600 }
.room button { display: block; width: 100%; padding: 0; cursor: pointer }
.room button:hover { box-shadow: inset 0 0 0 2px var(--primary); border-radius: var(--radius) }
.room td { vertical-align: top }
.price { display: block; margin: -0.3rem 0.15rem 0.5rem; padding-inline: 0.1rem; border-radius: 1rem; font-size: 0.75rem; font-variant-numeric: tabular-nums; white-space: nowrap }
.in-season { background: var(--season-wash); color: var(--season) }
tfoot :is(td, th) { border-top: 2px solid var(--border); border-bottom: 0 }

.wedding { --ink: var(--blocked); --wash: var(--blocked-wash) }
.season { --ink: var(--season); --wash: var(--season-wash) }
:is(.wedding, .season) th { color: var(--ink); font-size: 0.8rem; font-weight: 550 }
:is(.wedding, .season) a { display: block; contain: inline-size; margin: 0.3rem 0.15rem; padding: 0.2rem 0; overflow: hidden; border-radius: 1rem; background: var(--wash); color: var(--ink); font-size: 0.72rem; font-weight: 550; text-decoration: none; text-overflow: ellipsis; white-space: nowrap }
.wedding a.is-released { background: var(--muted); color: var(--muted-foreground) }
.season a { padding-inline: 0.5rem; text-align: start }
