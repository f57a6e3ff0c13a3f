polyline { fill: none; stroke-linecap: round; stroke-linejoin: round; pointer-events: none; }
.track { stroke: #f6efdf22; stroke-width: 9; }
.chalk { stroke: var(--flour); stroke-width: 4; stroke-dasharray: 1 11; animation: march 0.9s linear infinite; }

@keyframes march { to { stroke-dashoffset: -12; } }

/* A browser only heeds touch-action on the svg itself. */
svg:has(.piece) { touch-action: pinch-zoom; }
.piece { cursor: grab; outline: none; }
.knob { cursor: crosshair; }
.blocked { opacity: 0.4; }
.outline { fill: transparent; }
.outline.selected { stroke: var(--crust); stroke-width: 1.5; stroke-dasharray: 5 5; }

/* A finger needs the whole outline, but with a mouse it would only cover the neighbors. */
@media (pointer: fine) {
  .outline { pointer-events: none; }
}
