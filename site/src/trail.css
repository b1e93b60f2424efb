.trail { pointer-events: none }
polyline { fill: none; stroke: var(--ghost); stroke-linecap: round; stroke-linejoin: round }
.glow { stroke-width: 14; opacity: 0.09 }
.path { stroke-width: 2; opacity: 0.6 }
.natural { stroke: var(--faint); stroke-width: 2; stroke-dasharray: 7 8; opacity: 0.55 }
.flash { fill: var(--ghost); opacity: 0.85 }
.afterimage { stroke-width: 6 }
