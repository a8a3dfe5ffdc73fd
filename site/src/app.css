/* The desk is as large as the window's height allows, with the counter beside it. */
.office {
  --room: 100dvh;
  display: grid;
  grid-template:
    "desk header" auto
    "desk counter" 1fr / minmax(0, calc((100dvh - 32px) * 1.285)) var(--counter-width, 360px);
  justify-content: center;
  gap: 10px 22px;
  min-height: 100dvh;
  padding: 16px;
  background: var(--wall);
  color: var(--ink);
  outline: none;
}

header { grid-area: header; display: flex; align-items: center }
h1 { margin: 0 auto 0 0; font: 700 1.35rem/1.1 var(--font-heading) }
.desk-area { grid-area: desk }
.counter { grid-area: counter; display: flex; flex-direction: column; gap: 12px }
.alert { margin: 0 }

/* Where height is scarce, a warning is in small print, and the desk gives up the room for it. */
@media (max-width: 999px), (max-height: 666px) {
  .office:has(.alert) { --room: calc(100dvh - 60px) }
  .alert { padding: 3px 6px; font-size: 0.72rem; line-height: 1.25 }
}

@media (min-width: 1600px) and (min-height: 880px) {
  .office { --counter-width: 440px }
  .counter { zoom: 1.22 }
  h1 { font-size: 1.7rem }
}

/* The counter goes below the desk, which leaves room for the moves. */
@media (max-width: 999px), (max-height: 519px) {
  .office {
    display: flex;
    flex-direction: column;
    gap: 8px;
    padding: 6px max(8px, 50% - 400px) 24px;
  }

  header, .alert { order: -2 }
  header { height: 26px }
  h1 { font-size: clamp(1rem, 5vw, 1.35rem) }
  .counter { display: contents }
  .desk-area { align-self: center; width: min(100%, (var(--room) - 215px) * 1.285) }
}

@media (max-width: 639px) {
  .desk-area { width: min(100%, max(300px, (var(--room) - 205px) * 0.76)) }
}

/* A short, upright window has the short desk, and slimmer rows above and below it. */
@media (max-width: 666px) and (min-height: 520px) and (max-height: 666px) {
  .office { gap: 2px; padding-top: 0 }
  header button { height: 26px; min-height: 0 }
  h1 { font-size: 1rem }
  .desk-area { width: min(100%, (var(--room) - 142px) * 0.84) }
  .counter > :global(.sheet) { margin-top: 6px }
}

/* In a low window, such as a sideways phone's, the desk and the moves fill the window, and the sheets follow. */
@media (min-width: 560px) and (max-height: 519px),
  (min-width: 667px) and (max-width: 999px) and (max-height: 666px) {
  .office {
    display: grid;
    grid-template:
      "desk header" auto
      "desk totals" auto
      "desk controls" 1fr / minmax(0, calc((var(--room) - 24px) / 0.7 + 16px)) minmax(clamp(172px, 24vw, 240px), 1fr);
    gap: 0 8px;
    min-height: 0;
    padding: 4px max(6px, 50% - 500px) 24px;
  }

  .office:has(.alert) { grid-template-areas: "alert header" "desk totals" "desk controls" }

  header { flex-wrap: wrap; justify-content: space-between; height: auto }
  h1 { width: 100%; font-size: 0.95rem }
  .desk-area { display: grid; align-items: center; width: auto; min-height: calc(var(--room) - 8px) }
  .alert { grid-area: alert; margin-bottom: 4px }
  .counter > :global(.sheet) { grid-column: 1 / -1; margin-top: 8px }
}
