.tally { display: grid; grid-template-columns: repeat(8, 1fr); gap: 3px; margin: 0; padding: 0 }

li {
  display: grid;
  grid-template-columns: auto auto;
  place-content: center;
  place-items: center;
  gap: 2px;
  margin: 0;
  padding: 5px 0 4px;
  border-radius: 4px;
  line-height: 1;
}

li :global(svg) { width: 18px; height: 18px }
li small { grid-column: span 2; color: inherit; font-size: 0.68rem; line-height: 1.2 }
.gone > *, .gone :global(svg) { opacity: 0.45 }
.wanted, .key::before { background: #fdf0b4; outline: 1.5px solid #d3a637; outline-offset: -1.5px }
.key::before { content: ""; display: inline-block; width: 0.8em; height: 0.8em; margin-inline-end: 0.4em }

.forecast { display: grid; align-content: center; gap: 4px; min-height: 32px; margin-top: 8px }
.forecast p { margin: 0; font-size: 0.83rem; line-height: 1.3 }
.odds { display: flex; height: 9px; overflow: hidden; border-radius: 5px; color: #ddd2b8 }
.odds span { background: currentColor; transition: flex-grow 0.3s }
.grows { color: var(--green) }
.shrinks { color: var(--red) }
