h2 { outline: none }
.by-number { display: grid; grid-template-columns: 1fr auto; align-items: end; gap: 4px 8px }
.by-number label, .by-number small { grid-column: 1 / -1; margin: 0 }
.by-number button { align-self: end }
