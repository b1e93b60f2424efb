.pull { transition: opacity 0.2s }
.pull.away { opacity: 0.25 }
polyline, path { fill: none; stroke-linecap: round; stroke-linejoin: round }
.rail { stroke: #ffffff14; stroke-width: 30 }
.drawn { stroke: var(--band); stroke-width: 30; opacity: 0.35 }
.cord { stroke: var(--band); stroke-width: 2; stroke-dasharray: 2 7; opacity: 0.8 }
.arrow { stroke: var(--band); stroke-width: 3 }
text { fill: var(--band); font-size: var(--label-size); text-anchor: middle }
.ring { cursor: grab; outline: none }
.glow { fill: var(--band); opacity: 0.18 }
.ring:is(:hover, :focus-visible) .glow { opacity: 0.35 }
.hoop { fill: var(--surface); stroke: var(--band); stroke-width: 8 }
.ring:focus-visible .hoop { stroke: white }
