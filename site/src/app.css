/*
Which window gets which layout. Each query is written once, below, and later ones override earlier.

  Window    Width and height                       Desk    The moves       The choice
  any                                              wide    beside it       below the moves
  narrow    under 1000 wide, or under 520 high     wide    below it        in their place
  tall      under 640 wide                         tall    below it        in their place
  short     under 667 wide, and 520 to 666 high    short   below it        in their place
  low       560 or wider, and under 520 high,      low     beside it       in their place
            or 667 to 999 wide, under 667 high

Tall, short and low windows are narrow too. windows.stet finds their queries by the name after
`@media`, to choose the desk.

The desk is as large as the window's height allows, which is worked out from these:

  --room         The window's height, less any that's kept for a warning.
  --around-desk  How much of that the rows above and below the desk take, with their gaps.
  --desk-ratio   The desk's width over its height, which follows `Shape` in views/layout.stet.
*/

.office {
  --room: 100dvh;
  --around-desk: 32px;  /* The padding. */
  --desk-ratio: 1.285;  /* 1000 by 770, and a little less to allow for the wooden frame. */
  --desk-width: calc((var(--room) - var(--around-desk)) * var(--desk-ratio));
  display: grid;
  grid-template:
    "desk header" auto
    "desk counter" 1fr / minmax(0, calc((100dvh - var(--around-desk)) * var(--desk-ratio))) var(--counter-width, 360px);
  justify-content: center;
  gap: 10px 22px;
  min-height: 100dvh;
  padding: 16px;
  background: var(--wall);
  color: var(--ink);
  outline: none;
}

header { grid-area: header; display: flex; align-items: center }
h1 { margin: 0 auto 0 0; font: 700 1.35rem/1.1 var(--font-heading) }
.desk-area { grid-area: desk }
.counter { grid-area: counter; display: flex; flex-direction: column; gap: 12px }
.alert { margin: 0 }

/* Where space is scarce, a warning is in small print. If it's above the desk, that makes room. */
@media (max-width: 999px), (max-height: 666px) {
  .office:has(.alert) { --room: calc(100dvh - 60px) }
  .alert { padding: 3px 6px; font-size: 0.72rem; line-height: 1.25 }
}

/* A large screen has a larger counter. */
@media (min-width: 1600px) and (min-height: 880px) {
  .office { --counter-width: 440px }
  .counter { zoom: 1.22 }
  h1 { font-size: 1.7rem }
}

/* The counter is split, with the totals above the desk and the rest below it. */
@media /* narrow */ (max-width: 999px), (max-height: 519px) {
  .office {
    --around-desk: 215px;  /* The header, the totals, two lines of advice and the moves. */
    display: flex;
    flex-direction: column;
    gap: 8px;
    padding: 6px max(8px, 50% - 400px) 24px;
  }

  header, .alert { order: -2 }
  header { height: 26px }
  h1 { font-size: clamp(1rem, 5vw, 1.35rem) }
  .counter { display: contents }
  .desk-area { align-self: center; width: min(100%, var(--desk-width)) }

  .counter :global(.totals) { order: -1; padding-block: 2px }
  .counter :global(.controls) { padding-top: 4px }
  .counter :global(#advice) { font-size: min(0.95rem, 3.7vw) }

  /* There's no room below the moves, so the choice takes their place. */
  .counter :global(.choosing > :is(#advice, .move)) { display: none }
  .counter :global(.choice) { grid-row: 1 / -1; grid-template: "permits close" / 1fr auto; gap: 0; padding: 3px 0 3px 3px }
  .counter :global(.choice h2) { display: none }
  .counter :global(.close) { height: 100% }
  .counter :global(.permits) { gap: 3px }
  .counter :global(.permit) { height: 50px; font-size: min(0.78rem, 3.3vw) }
}

/* Most upright phones. */
@media /* tall */ (max-width: 639px) {
  .office {
    --around-desk: 205px;  /* The same rows, with less to spare. */
    --desk-ratio: 0.76;    /* 600 by 790. */
  }

  .desk-area { width: min(100%, max(300px, var(--desk-width))) }
}

/* An upright window that's too short for the tall desk. */
@media /* short */ (max-width: 666px) and (min-height: 520px) and (max-height: 666px) {
  .office {
    --around-desk: 142px;  /* The same rows again, which are made slimmer here. */
    --desk-ratio: 0.84;    /* 600 by 714. */
    gap: 2px;
    padding-top: 0;
  }

  header button { height: 26px; min-height: 0 }
  h1 { font-size: 1rem }
  .desk-area { width: min(100%, var(--desk-width)) }
  .counter > :global(.sheet) { margin-top: 6px }

  .counter :global(.totals) { padding-block: 0 }
  .counter :global(.totals dd) { font-size: 1.1rem; line-height: 24px }
  .counter :global(.controls) { row-gap: 2px; padding-top: 0 }
  .counter :global(#advice) { min-height: 2.5em; font-size: min(0.875rem, 3.6vw); line-height: 1.25 }
  .counter :global(.move) { height: 46px }

  .counter :global(.choice) { padding-block: 2px }
  .counter :global(.permits) { gap: 2px }
  .counter :global(.permit) { height: 39px; padding-bottom: 0; font-size: min(0.72rem, 3.3vw) }
}

/* A sideways phone, or a window such as 960 by 540. The desk and the moves fill it, and the sheets follow. */
@media /* low */ (min-width: 560px) and (max-height: 519px),
  (min-width: 667px) and (max-width: 999px) and (max-height: 666px) {
  .office {
    --frame: 16px;  /* Both sides of the wooden frame. */
    --around-desk: calc(8px + var(--frame));  /* The padding and the frame. */
    --desk-ratio: calc(800 / 560);
    display: grid;
    grid-template:
      "desk header" auto
      "desk totals" auto
      "desk controls" 1fr / minmax(0, calc(var(--desk-width) + var(--frame))) minmax(clamp(172px, 24vw, 240px), 1fr);
    gap: 0 8px;
    min-height: 0;
    padding: 4px max(6px, 50% - 500px) 24px;
  }

  .office:has(.alert) { grid-template-areas: "alert header" "desk totals" "desk controls" }

  header { flex-wrap: wrap; justify-content: space-between; height: auto }
  h1 { width: 100%; font-size: 0.95rem }
  .desk-area { display: grid; align-items: center; width: auto; min-height: calc(var(--room) - 8px) }
  .alert { grid-area: alert; margin-bottom: 4px }
  .counter > :global(.sheet) { grid-column: 1 / -1; margin-top: 8px }

  .counter :global(.totals) { grid-area: totals; padding-inline: 8px }
  .counter :global(.totals div) { flex-direction: column; gap: 0 }
  .counter :global(.totals div:nth-child(2)) { align-items: center }
  .counter :global(.totals div:last-child) { align-items: end }
  .counter :global(.totals dt) { font-size: 0.65rem; letter-spacing: 0.03em }
  .counter :global(.totals dd) { font-size: 1.1rem; line-height: 1.3 }

  /* The moves stay at the foot, so that longer advice doesn't shift them. */
  .counter :global(.controls) { grid-area: controls; grid-template: 1fr auto auto auto / 1fr; gap: 4px; padding-top: 6px }
  .counter :global(#advice) { min-height: 0; font-size: 0.875rem; line-height: 1.25 }
  .counter :global(.move) { height: 46px }

  .counter :global(.choice) {
    grid-template: "title close" auto "permits permits" 1fr / 1fr auto;
    align-self: end;
    height: min(100%, 320px);
    padding: 0 3px 3px;
  }

  .counter :global(.choice h2) { display: block; padding-inline-start: 3px; font-size: 0.8rem }
  .counter :global(.close) { height: 32px }
  .counter :global(.permits) { grid-template-columns: 1fr 1fr }
  .counter :global(.permit) { height: auto; min-height: 44px }
}
