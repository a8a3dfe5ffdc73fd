.memo { background: #fdf0b4; rotate: -0.5deg }
p { min-height: 5.2em; margin: 0; font: 0.83rem/1.3 var(--typewriter) }
