polyline { fill: none; stroke-linecap: round; stroke-linejoin: round; pointer-events: none; }
.chalk { stroke: var(--flour); stroke-width: 4; stroke-dasharray: 1 11; animation: march 0.9s linear infinite; }

@keyframes march { to { stroke-dashoffset: -12; } }
