/* app.css fits these to smaller windows. */

/* The totals look like the sign that says who's being served. */
.totals {
  display: flex;
  justify-content: space-between;
  margin: 0;
  padding: 8px 12px;
  border-radius: 6px;
  background: var(--ink);
  color: #cfc3a8;
}

.totals div { display: flex; align-items: baseline; gap: 6px }
dt { color: inherit; font-size: 0.7rem; letter-spacing: 0.08em; text-transform: uppercase }
dd { margin: 0; color: var(--brass); font: 700 min(1.55rem, 6vw)/1.95rem var(--typewriter); white-space: nowrap }
dd small { color: #cfc3a8; font-size: 0.55em; line-height: 1 }
#score { animation: count-up 0.6s ease-out }

.controls { display: grid; grid-template-columns: repeat(3, 1fr); gap: 8px 6px }
#advice { grid-column: 1 / -1; min-height: 2.7em; margin: 0; font-size: 0.95rem; line-height: 1.35 }

.move {
  display: grid;
  grid-template-columns: auto auto;
  place-content: center;
  align-items: center;
  gap: 0 4px;
  height: 62px;
  padding: 0;
  border: 0;
  border-radius: 8px;
  background: var(--blotter);
  box-shadow: inset 0 -4px 0 #0005;
  color: white;
}

#expedite:enabled { background: #3d4f7a }
#stamp:enabled { background: var(--red) }
.move:enabled:hover { filter: brightness(1.15) }
.move:enabled:active { translate: 0 2px; box-shadow: none }
.move:disabled { background: #d9cdb0; box-shadow: none; color: var(--faint-ink); opacity: 1 }
.move :global(svg) { justify-self: end; width: 18px; height: 18px }
.move b { justify-self: start; font: 700 min(1.15rem, 4.8vw)/1.2 var(--font-heading) }
.move small { grid-column: span 2; color: inherit; font-size: min(0.82rem, 3.6vw); line-height: 1.2 }

@keyframes count-up { from { color: white; scale: 1.4 } }
