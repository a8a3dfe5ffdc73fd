/* The desk sets the font size, so that a card scales with it. */
.face {
  display: grid;
  grid-template-rows: 3.1em 1fr 1.7em;
  height: 100%;
  overflow: hidden;
  border-radius: 0.3em;
  background: var(--card-paper, var(--paper));
  color: var(--ink);
  line-height: 1;
  text-align: start;
  white-space: nowrap;
}

.grant {
  display: flex;
  align-items: center;
  gap: 0.55em;
  padding: 0 0.6em;
  color: white;
}

.grant :global(svg) { width: 2.1em; height: 2.1em; stroke-width: 1.7 }
.grant b { display: block; font: 700 1.5em/1 var(--font-heading) }

.grant small {
  display: block;
  color: inherit;
  font-size: 0.62em;
  letter-spacing: 0.25em;
  text-transform: uppercase;
}

.demands { display: grid; align-content: center; gap: 0.5em; padding: 0 0.55em }
.demand { display: flex; align-items: center; gap: 0.25em }
.demand i { color: var(--faint-ink); font: italic 0.85em var(--font-heading) }
.demand :global(svg) { flex: none; width: 1.15em; height: 1.15em }

.box {
  display: grid;
  flex: none;
  place-content: center;
  width: 1.15em;
  height: 1.15em;
  margin-inline-start: auto;
  border: 0.1em solid #94886f;
  border-radius: 0.2em;
}

.met .box { border-color: var(--green); background: var(--green); color: white }
.box :global(svg) { width: 0.95em; height: 0.95em; stroke-width: 4 }
.pending .box { border-color: #c4962c; background: var(--brass); color: var(--ink) }
.pending .box :global(svg) { width: 0.8em; height: 0.8em; stroke-width: 3 }

.term {
  display: flex;
  align-items: center;
  justify-content: space-between;
  padding: 0 0.55em;
  border-top: 1px dashed #b5a684;
}

.term b { font-size: 0.92em }
.pips { display: flex; gap: 0.12em }
.pips span { width: 0.27em; height: 0.75em; background: currentColor; opacity: 0.18 }
.pips .left { opacity: 0.85 }
.last-day .term { border-color: transparent; background: var(--red); color: white }
