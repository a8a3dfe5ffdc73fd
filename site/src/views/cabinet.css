h2 { outline: none }
.by-number { display: grid; grid-template-columns: 1fr auto; align-items: end; gap: 8px }
.by-number button { align-self: end }
