/* The desk is as large as the window's height allows, with the counter beside it. */
.office {
  display: grid;
  grid-template:
    "desk header" auto
    "desk counter" 1fr / minmax(0, max(660px, calc((100dvh - 32px) * 1.285))) var(--counter-width, 360px);
  justify-content: center;
  gap: 10px 22px;
  min-height: 100dvh;
  padding: 16px;
  background: var(--wall);
  color: var(--ink);
  outline: none;
}

header { grid-area: header; display: flex; align-items: center }
h1 { margin: 0 auto 0 0; font: 700 1.35rem/1.1 var(--font-heading) }
.desk-area { grid-area: desk }
.counter { grid-area: counter; display: flex; flex-direction: column; gap: 12px }
.alert { margin: 0 }

@media (min-width: 1600px) and (min-height: 880px) {
  .office { --counter-width: 440px }
  .counter { zoom: 1.22 }
  h1 { font-size: 1.7rem }
}

/* The counter goes below the desk, which leaves room for the moves. */
@media (max-width: 999px) {
  .office {
    display: flex;
    flex-direction: column;
    gap: 8px;
    padding: 6px max(8px, 50% - 400px) 24px;
  }

  header, .alert { order: -2 }
  h1 { font-size: clamp(1rem, 5vw, 1.35rem) }
  .counter { display: contents }
  .desk-area { align-self: center; width: min(100%, max(580px, (100dvh - 215px) * 1.285)) }
}

@media (max-width: 639px) {
  .desk-area { width: min(100%, max(320px, (100dvh - 205px) * 0.76)) }
}

/* On a phone that's held sideways, the desk and the moves fill the window, and the sheets follow. */
@media (min-width: 560px) and (max-width: 999px) and (max-height: 519px) {
  .office {
    display: grid;
    grid-template:
      "desk header" auto
      "desk alert" auto
      "desk totals" auto
      "desk controls" 1fr / minmax(0, calc((100dvh - 24px) / 0.7 + 16px)) minmax(172px, 1fr);
    gap: 0 8px;
    min-height: 0;
    padding: 4px 6px 24px;
  }

  header { flex-wrap: wrap; justify-content: space-between }
  h1 { width: 100%; font-size: 0.95rem }
  .desk-area { display: grid; align-items: center; width: auto; min-height: calc(100dvh - 8px) }
  .alert { grid-area: alert; margin-bottom: 4px; padding: 4px 6px; font-size: 0.72rem; line-height: 1.25 }
  .counter > :global(.sheet) { grid-column: 1 / -1; margin-top: 8px }
}
