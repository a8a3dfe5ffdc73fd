.certificate { gap: 0.6em; animation: present 0.5s 0.9s ease-out backwards }
h2 { color: var(--red) }
.rosette { width: 13em; color: white }
.link { fill: none; stroke: #e63e30; stroke-width: 4 }
.medal { font-size: 24px }
.reasoning { font: 0.82em/1.35 var(--typewriter) }
.audit, .spent { color: var(--faint-ink); font-size: 0.82em }

@keyframes present { from { visibility: hidden; translate: 0 3em; rotate: 4deg; opacity: 0 } }
