/* The totals look like the sign that says who's being served. */
.totals {
  display: flex;
  justify-content: space-between;
  margin: 0;
  padding: 8px 12px;
  border-radius: 6px;
  background: var(--ink);
  color: #cfc3a8;
}

.totals div { display: flex; align-items: baseline; gap: 6px }
dt { color: inherit; font-size: 0.7rem; letter-spacing: 0.08em; text-transform: uppercase }
dd { margin: 0; color: var(--brass); font: 700 min(1.55rem, 6vw)/1.95rem var(--typewriter); white-space: nowrap }
dd small { color: #cfc3a8; font-size: 0.55em; line-height: 1 }
#score { animation: count-up 0.6s ease-out }

.controls { display: grid; grid-template-columns: repeat(3, 1fr); gap: 8px 6px }
#advice { grid-column: 1 / -1; min-height: 2.7em; margin: 0; font-size: 0.95rem; line-height: 1.35 }

.move {
  display: grid;
  grid-template-columns: auto auto;
  place-content: center;
  align-items: center;
  gap: 0 4px;
  height: 62px;
  padding: 0;
  border: 0;
  border-radius: 8px;
  background: var(--blotter);
  box-shadow: inset 0 -4px 0 #0005;
  color: white;
}

#expedite:enabled { background: #3d4f7a }
#stamp:enabled { background: var(--red) }
.move:enabled:hover { filter: brightness(1.15) }
.move:enabled:active { translate: 0 2px; box-shadow: none }
.move:disabled { background: #d9cdb0; box-shadow: none; color: var(--faint-ink); opacity: 1 }
.move :global(svg) { justify-self: end; width: 18px; height: 18px }
.move b { justify-self: start; font: 700 min(1.15rem, 4.8vw)/1.2 var(--font-heading) }
.move small { grid-column: span 2; color: inherit; font-size: min(0.82rem, 3.6vw); line-height: 1.2 }

@media (max-width: 999px), (max-height: 519px) {
  .totals { order: -1; padding-block: 2px }
  .controls { padding-top: 4px }
  #advice { font-size: min(0.95rem, 3.7vw) }
  .choosing > :is(#advice, .move) { display: none }
}

@media (max-width: 666px) and (min-height: 520px) and (max-height: 666px) {
  .totals { padding-block: 0 }
  dd { font-size: 1.1rem; line-height: 24px }
  .controls { row-gap: 2px; padding-top: 0 }
  #advice { min-height: 2.5em; font-size: min(0.875rem, 3.6vw); line-height: 1.25 }
  .move { height: 46px }
}

/* Beside the low desk, the moves stay at the foot, so that longer advice doesn't shift them. */
@media (min-width: 560px) and (max-height: 519px),
  (min-width: 667px) and (max-width: 999px) and (max-height: 666px) {
  .totals { grid-area: totals; padding-inline: 8px }
  .totals div { flex-direction: column; gap: 0 }
  .totals div:nth-child(2) { align-items: center }
  .totals div:last-child { align-items: end }
  dt { font-size: 0.65rem; letter-spacing: 0.03em }
  dd { font-size: 1.1rem; line-height: 1.3 }
  .controls { grid-area: controls; grid-template: 1fr auto auto auto / 1fr; gap: 4px; padding-top: 6px }
  #advice { min-height: 0; font-size: 0.875rem; line-height: 1.25 }
  .move { height: 46px }
}

@keyframes count-up { from { color: white; scale: 1.4 } }
