.scroller { overflow-x: auto; padding-block: 0.5rem }
.pickup { width: 100% }
.pickup :is(td, th) { min-width: 9.5rem; vertical-align: middle }
.pickup td small { margin-top: 0.3rem }
.pickup tbody th { width: 11rem; color: var(--foreground); font-weight: 600 }
.pickup tbody tr:last-child > * { border-bottom: 0 }
