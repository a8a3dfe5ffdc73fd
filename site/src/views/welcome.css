.example { display: flex; align-items: center; font-size: min(0.8em, 3.3cqw) }
.example > svg { width: 5.5em }

.example > div {
  position: relative;
  width: 10.1em;
  height: 8em;
  border-radius: 0.3em;
  outline: 0.28em solid var(--brass);
  box-shadow: 0 0.3em 0.8em #0006;
}

.handbook { width: 38rem }
.handbook h2 { outline: none }
.rules { display: grid; gap: 0.4em; padding-inline-start: 1.4em }
.rules li { margin: 0 }
.payouts { display: grid; grid-template-columns: repeat(8, 1fr); gap: 0.4em; padding: 0 }
.payouts li { display: grid; justify-items: center; margin: 0 }
.payouts :global(svg) { width: 100%; max-width: 44px; color: var(--red) }
