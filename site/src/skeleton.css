polyline, .band { fill: none; stroke-linecap: round }
.edge { stroke: #101d2e; stroke-width: 19; stroke-opacity: 0.75 }
.core { stroke: var(--bone); stroke-width: 12 }
.band { stroke: var(--band) }
.band.slack { stroke-opacity: 0.7 }
.teeth { fill: #fffdf4; stroke: #101d2e; stroke-width: 0.6 }
