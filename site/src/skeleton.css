polyline, .band { fill: none; stroke-linecap: round }
.edge { stroke: #101d2e; stroke-opacity: 0.75 }
.core { stroke: var(--bone); stroke-width: 12 }
.band { stroke: var(--band) }
.band.slack { stroke-opacity: 0.7 }
.teeth { fill: #fffdf4; stroke: #101d2e; stroke-width: 0.6 }

.bar { cursor: grab }
.halo { stroke: white; stroke-width: 38; stroke-opacity: 0 }
.lit .halo, .halo.lit { stroke-opacity: 0.35 }

/* A refused bar is striped as well as red, for those who can't tell the color. */
.refused .halo { stroke: var(--refused); stroke-opacity: 0.4 }
.refused .core { stroke: var(--refused) }
.stripes { stroke: white; stroke-width: 12; stroke-dasharray: 6 16; stroke-linecap: butt }
