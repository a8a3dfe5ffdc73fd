svg {
  position: absolute;
  inset: 0;
  width: 100%;
  height: 100%;
  fill: none;
  pointer-events: none;
}

circle { fill: var(--brass); stroke: #7a5a16; stroke-width: 2 }
.stitch, .arrow, circle { animation: appear 0.3s 0.3s backwards }

.thread .stitch { stroke: #cfe0cf99; stroke-width: 2; stroke-dasharray: 6 6 }
.thread .arrow { fill: #a5bfac }

.edge, .ribbon { stroke-dasharray: 1; animation: unroll 0.4s 0.2s backwards }
.edge { stroke: #45100c; stroke-width: 13 }
.ribbon { stroke: #e63e30; stroke-width: 10 }
.tape .stitch { stroke: #ffc9b8; stroke-width: 1.2; stroke-dasharray: 5 5 }
.tape .arrow { fill: var(--paper); stroke: #45100c; stroke-width: 1.5; stroke-linejoin: round }

@keyframes appear { from { opacity: 0 } }
@keyframes unroll { from { stroke-dashoffset: 1 } }
