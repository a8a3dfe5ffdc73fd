@import "stet/look";

@palette { color: #b8281f; gray: warm }

:root {
  --wall: #ebe1c9;
  --paper: #fffaf0;
  --ink: #29241d;
  --faint-ink: #675d4d;
  --rule: #cdbf9f;
  --red: #b8281f;
  --green: #24693f;
  --brass: #edc566;
  --blotter: #21473b;
  --typewriter: "American Typewriter", "Courier Prime", "Liberation Mono", "Courier New", monospace;
  --font-heading: "Iowan Old Style", "Palatino Linotype", Palatino, Georgia, serif;
  --radius: 4px;
}

body {
  background: var(--wall);
  color: var(--ink);
}

button { touch-action: manipulation }

dialog { background: var(--paper) }
dialog h2 { font: 700 1.6rem/1.2 var(--font-heading) }

.sheet {
  padding: 10px 14px;
  border-radius: 3px;
  background: var(--paper);
  box-shadow: 0 1px 3px #3a241040;
}

.sheet h2 {
  display: flex;
  justify-content: space-between;
  margin: 0 0 7px;
  color: var(--faint-ink);
  font: 700 0.7rem/1.3 var(--font-sans);
  letter-spacing: 0.12em;
  text-transform: uppercase;
}

.sheet h2 small { color: inherit; font-size: inherit; font-weight: 400; letter-spacing: 0; text-transform: none }

/* A notice is a large sheet that lies on the desk, and scales with it. */
.notice {
  display: grid;
  justify-items: center;
  gap: 0.9em;
  width: min(31em, 100%);
  margin: auto;
  padding: 1.6em min(2em, 4%);
  outline: 3px double var(--rule);
  outline-offset: -0.6em;
  background: var(--paper);
  box-shadow: 0 0.5em 1.6em #0009;
  font-size: max(1.1em, 13px);
  line-height: 1.4;
  text-align: center;
  user-select: text;
}

.notice > * { margin: 0 }
.notice h2 { font: 700 1.8em/1.1 var(--font-heading) }
.notice .issuer { color: var(--faint-ink); font-size: 0.75em; letter-spacing: 0.18em; text-transform: uppercase }

@media (prefers-reduced-motion: reduce) {
  *, ::before, ::after {
    animation: none !important;
    transition: none !important;
  }
}
