.choice {
  grid-column: 1 / -1;
  display: grid;
  grid-template: "title close" auto "permits permits" 1fr / 1fr auto;
  align-items: center;
  gap: 4px;
  padding: 4px 8px 8px;
  border-radius: 6px;
  outline: none;
  background: var(--ink);
  color: #cfc3a8;
  user-select: none;
}

h2 { grid-area: title; margin: 0; color: inherit; font: 700 0.95rem/1.2 var(--font-heading) }
.close { grid-area: close; min-width: 36px; height: 32px; min-height: 0; padding: 0; color: inherit }
.permits { grid-area: permits; align-self: stretch; display: grid; grid-template-columns: repeat(4, 1fr); gap: 4px }

.permit {
  all: unset;
  display: grid;
  grid-template-rows: 1.5fr 1fr 1fr;
  height: 66px;
  padding-bottom: 2px;
  box-sizing: border-box;
  border: 1px solid transparent;
  border-radius: 4px;
  background: var(--paper) padding-box;
  color: var(--ink);
  font-size: 0.78rem;
  line-height: 1;
  text-align: center;
  white-space: nowrap;
  cursor: pointer;
  touch-action: manipulation;
}

.permit b { display: flex; align-items: center; justify-content: center; gap: 3px; border-radius: 3px 3px 0 0; color: white }
.permit :global(svg) { width: 1.2em; height: 1.2em }
.permit span { align-self: center }
.left { color: var(--faint-ink) }
.permit:disabled { opacity: 0.6; filter: grayscale(1); cursor: not-allowed }
button:focus-visible { outline: 2px solid var(--brass) }

@media (hover: hover) {
  .permit:enabled:hover { border-color: var(--brass) }
  .close:hover { background: #ffffff26 }
}

/* In a small window there's no room below the moves, so the choice takes their place. */
@media (max-width: 999px), (max-height: 519px) {
  .choice { grid-row: 1 / -1; grid-template: "permits close" / 1fr auto; gap: 0; padding: 3px 0 3px 3px }
  h2 { display: none }
  .close { height: 100% }
  .permits { gap: 3px }
  .permit { height: 50px; font-size: min(0.78rem, 3.3vw) }
}

@media (max-width: 666px) and (min-height: 520px) and (max-height: 666px) {
  .choice { padding-block: 2px }
  .permits { gap: 2px }
  .permit { height: 39px; padding-bottom: 0; font-size: min(0.72rem, 3.3vw) }
}

@media (min-width: 560px) and (max-height: 519px),
  (min-width: 667px) and (max-width: 999px) and (max-height: 666px) {
  .choice { grid-template: "title close" auto "permits permits" 1fr / 1fr auto; padding: 0 3px 3px }
  .choice { align-self: end; height: min(100%, 320px) }
  h2 { display: block; padding-inline-start: 3px; font-size: 0.8rem }
  .close { height: 32px }
  .permits { grid-template-columns: 1fr 1fr }
  .permit { height: auto; min-height: 44px }
}
