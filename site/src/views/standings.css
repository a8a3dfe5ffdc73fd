ol { margin: 0 -6px; padding: 0 }

li {
  display: grid;
  grid-template-columns: 6.6rem minmax(0, 1fr) auto;
  align-items: center;
  gap: 6px;
  margin: 0;
  padding: 3px 6px;
  border-radius: 4px;
}

.you { background: #f1e6c9 }
.who { display: grid; font-size: 0.85rem; line-height: 1.15 }
.who small { color: var(--faint-ink); font-size: 0.72rem; line-height: 1.15 }
.seals { display: flex; flex-wrap: wrap; gap: 1px; color: #3d4f7a }
.you .seals { color: var(--red) }
.seals :global(svg) { width: 23px; height: 23px; rotate: -7deg }
.seals :global(svg:nth-child(2n)) { rotate: 6deg }
strong { font: 700 1rem var(--typewriter) }
