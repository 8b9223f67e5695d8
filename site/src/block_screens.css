.block-form { max-width: 38rem }
.allotments { display: grid; gap: 0 }
.allotment { display: grid; grid-template-columns: 1fr 5.5rem 7rem; gap: 0.75rem; align-items: center; padding-block: 0.6rem; border-top: 1px solid var(--border) }
