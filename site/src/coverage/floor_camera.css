.trail { fill: none; stroke: #f6efdf44; stroke-width: 4; stroke-linecap: round; stroke-linejoin: round; }
.traced { stroke: #ffe14d; stroke-width: 3; stroke-dasharray: 9 7; }
