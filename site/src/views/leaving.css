.leaving, .approval, .knot { position: absolute; inset: 0; pointer-events: none }

.approved { animation: file-away 0.45s 0.7s ease-in forwards }
.expired { z-index: 1; filter: sepia(0.8); animation: drift-off 0.6s 0.25s ease-in forwards }

.shredded {
  mask: repeating-linear-gradient(90deg, black 0 0.45em, transparent 0.45em 0.65em);
  animation: fall 0.6s ease-in forwards;
}

.imprint {
  position: absolute;
  top: 58%;
  left: 50%;
  padding: 0.1em 0.25em;
  border: 0.2em double;
  border-radius: 0.2em;
  background: #fffaf0d9;
  color: var(--red);
  font: 700 1.6em/1.1 var(--typewriter);
  text-transform: uppercase;
  translate: -50% -50%;
  rotate: -14deg;
  animation: slam 0.14s ease-in;
}

.approval { z-index: 2; display: grid; place-content: center }
.knot { animation: tighten 0.45s 0.7s ease-in forwards }
.knot :global(:is(path, circle)) { animation: none !important }

.verdict {
  display: grid;
  place-content: center;
  justify-items: center;
  width: 14em;
  height: 14em;
  border: 0.5em double;
  border-radius: 50%;
  outline: 0.4em solid var(--paper);
  background: var(--paper);
  box-shadow: 0 0 4em 1.5em #ffd76a88;
  color: var(--red);
  rotate: -8deg;
  animation: slam 0.16s 0.25s ease-in backwards, fade 0.3s 1.5s forwards;
}

.verdict :global(svg) { width: 5em; height: 5em }
.verdict b { font: 700 1.55em/1.4 var(--typewriter); text-transform: uppercase }
.verdict strong { font: 700 2.6em/1 var(--font-heading) }

@media (prefers-reduced-motion: reduce) {
  .leaving, .knot { display: none }
}

@keyframes slam { from { scale: 2.4; opacity: 0 } }
@keyframes fade { to { opacity: 0 } }
@keyframes tighten { to { scale: 0; opacity: 0 } }
@keyframes file-away { to { translate: var(--to-middle); scale: 0.4; opacity: 0 } }
@keyframes drift-off { to { translate: -1em 5em; rotate: -20deg; opacity: 0 } }
@keyframes fall { to { translate: 0 4em; scale: 1 1.3; opacity: 0 } }
