.desk {
  container-type: inline-size;
  padding: clamp(4px, 1vw, 12px);
  border-radius: 14px;
  outline: none;
  background: repeating-linear-gradient(1deg, #6b4327 0 5px, #613b21 5px 7px, #744a2c 7px 13px);
  box-shadow: 0 10px 24px -8px #3a2410aa, inset 0 1px 0 #ffffff40;
  user-select: none;
}

/* --unit is the size on the screen of one unit in layout.stet. */
.blotter {
  --unit: calc(100cqw / var(--width));
  position: relative;
  height: calc(var(--height) * var(--unit));
  overflow: clip;
  border-radius: 8px;
  background: radial-gradient(ellipse at 50% 42%, #35664f, var(--blotter) 62%, #183429);
  box-shadow: inset 0 0 18px #0009;
  font-size: calc(17 * var(--unit));
}

.overlay {
  position: absolute;
  inset: 0;
  z-index: 1;
  display: grid;
  padding: 8px;
  overflow: auto;
  background: #12281f66;
}

.place {
  position: absolute;
  left: calc((var(--x) - var(--card-width) / 2) * var(--unit));
  top: calc((var(--y) - var(--card-height) / 2) * var(--unit));
  width: calc(var(--card-width) * var(--unit));
  height: calc(var(--card-height) * var(--unit));
  --to-middle: calc((var(--width) / 2 - var(--x)) * var(--unit))
    calc((var(--height) / 2 - var(--y)) * var(--unit));
  --tilt: -1.4deg;
}

.place:nth-of-type(2n) { --tilt: 1.1deg }
.place:nth-of-type(3n) { --tilt: 1.9deg }

.outline {
  position: absolute;
  inset: 0.4em;
  display: grid;
  place-content: center;
  border: 1px dashed #ffffff38;
  border-radius: 6px;
  color: #ffffff38;
  font: 2em var(--font-heading);
}

.paper {
  all: unset;
  position: absolute;
  inset: 0;
  border-radius: 0.3em;
  box-shadow: 0 0.2em 0.5em #0008;
  cursor: pointer;
  rotate: var(--tilt);
  transition: rotate 0.3s, box-shadow 0.3s, scale 0.15s;
  animation: arrive 0.35s ease-out;
  --card-paper: #e2dccb;
}

.paper.in-circle {
  inset: -0.28em;
  border: 0.28em solid var(--brass);
  border-radius: 0.58em;
  box-shadow: 0 0 1.5em 0.1em #ffd76a88;
  rotate: 0deg;
  --card-paper: var(--paper);
}

.paper[aria-pressed="true"] { rotate: -4deg; --card-paper: #d5e9ff }

.picked {
  position: absolute;
  top: -0.9em;
  left: 1em;
  padding: 0.2em 0.6em;
  border-radius: 0.2em;
  background: #d5e9ff;
  box-shadow: 0 0.1em 0.3em #0008;
  color: #123c69;
  font: 700 0.9em/1.1 var(--font-sans);
}

/* It's beside "Picked", above the print and over the tape, and isn't brass, lest it look lit. */
.tag {
  position: absolute;
  top: -1.15em;
  right: -0.8em;
  z-index: 1;
  padding: 0 0.3em;
  border: 1px solid var(--paper);
  border-radius: 0.2em;
  background: #3d4f7a;
  color: white;
  font: 700 0.9em/1.05 Arial, sans-serif;  /* A wider font would reach "Picked". */
  white-space: nowrap;
  pointer-events: none;
}

.shred {
  all: unset;
  position: absolute;
  top: -1.2em;
  right: -1em;
  z-index: 1;
  display: grid;
  place-content: center;
  justify-items: center;
  width: 3.7em;
  height: 3.7em;
  border: 1px solid var(--paper);
  border-radius: 50%;
  background: var(--ink);
  color: var(--paper);
  font: 0.8em/1.2 var(--font-sans);
  cursor: pointer;
}

.shred :global(svg) { width: 1.5em; height: 1.5em }
.shred:hover { background: var(--red) }
button:focus-visible { outline: 0.16em dashed white; outline-offset: 0.45em }

@media (hover: hover) {
  .paper:hover { scale: 1.03 }
}

@keyframes arrive {
  from { translate: var(--to-middle); rotate: -18deg; scale: 1.3; opacity: 0 }
  30% { opacity: 1 }
}
