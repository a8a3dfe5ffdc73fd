/* app.css fits these to smaller windows. */

.choice {
  grid-column: 1 / -1;
  display: grid;
  grid-template: "title close" auto "permits permits" 1fr / 1fr auto;
  align-items: center;
  gap: 4px;
  padding: 4px 8px 8px;
  border-radius: 6px;
  outline: none;
  background: var(--ink);
  color: #cfc3a8;
  user-select: none;
}

h2 { grid-area: title; margin: 0; color: inherit; font: 700 0.95rem/1.2 var(--font-heading) }
.close { grid-area: close; min-width: 36px; height: 32px; min-height: 0; padding: 0; color: inherit }
.permits { grid-area: permits; align-self: stretch; display: grid; grid-template-columns: repeat(4, 1fr); gap: 4px }

.permit {
  all: unset;
  display: grid;
  grid-template-rows: 1.5fr 1fr 1fr;
  height: 66px;
  padding-bottom: 2px;
  box-sizing: border-box;
  border: 1px solid transparent;
  border-radius: 4px;
  background: var(--paper) padding-box;
  color: var(--ink);
  font-size: 0.78rem;
  line-height: 1;
  text-align: center;
  white-space: nowrap;
  cursor: pointer;
  touch-action: manipulation;
}

.permit b { display: flex; align-items: center; justify-content: center; gap: 3px; border-radius: 3px 3px 0 0; color: white }
.permit :global(svg) { width: 1.2em; height: 1.2em }
.permit span { align-self: center }
.left { color: var(--faint-ink) }
.permit:disabled { opacity: 0.6; filter: grayscale(1); cursor: not-allowed }
button:focus-visible { outline: 2px solid var(--brass) }

@media (hover: hover) {
  .permit:enabled:hover { border-color: var(--brass) }
  .close:hover { background: #ffffff26 }
}
