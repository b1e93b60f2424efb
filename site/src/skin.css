path { stroke-linejoin: round; stroke-linecap: round }
.mouth { fill: #7d2a48 }
.rim { fill: none; stroke: #ffe6ea }
.crease { fill: none; stroke: #8d3f5e; stroke-width: 2; opacity: 0.55 }
.gill { fill: none; stroke: #7d2a48; stroke-width: 4 }
.pore { fill: #6d2a48 }
.frame { fill: #ffe6ea44; stroke: #ffe6ea; stroke-width: 1.5 }
