.bill { width: 100% }
.bill :is(td, th) { padding-block: 0.45rem; vertical-align: middle }
.bill :is(td, th):first-child { padding-inline-start: 0; min-width: 6.5rem }
.bill :is(td, th):last-child { padding-inline-end: 0 }
tfoot :is(td, th) { border-bottom: 0 }
.total { font-size: 1.3rem; font-weight: 650 }
.wording { padding-inline-start: 0.5rem; overflow-wrap: anywhere }
.fate { white-space: nowrap }
.added .fate { color: var(--free); font-weight: 600 }
.dropped { color: var(--muted-foreground) }
.dropped .price, .dropped td:first-child { text-decoration: line-through }
