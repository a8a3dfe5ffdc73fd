@import "stet/look";

@palette { color: #b8281f; gray: warm }

:root {
  --wall: #ebe1c9;
  --paper: #fffaf0;
  --ink: #29241d;
  --faint-ink: #675d4d;
  --rule: #cdbf9f;
  --red: #b8281f;
  --green: #24693f;
  --brass: #edc566;
  --blotter: #21473b;
  --typewriter: "American Typewriter", "Courier Prime", "Liberation Mono", "Courier New", monospace;
  --font-heading: "Iowan Old Style", "Palatino Linotype", Palatino, Georgia, serif;
  --radius: 4px;
}

body {
  background: var(--wall);
  color: var(--ink);
}

button { touch-action: manipulation }

@media (prefers-reduced-motion: reduce) {
  *, ::before, ::after {
    animation: none !important;
    transition: none !important;
  }
}
