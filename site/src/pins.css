.pin { --tint: var(--flesh); cursor: move; outline: none }
.pin.peg { --tint: var(--band) }
.target { fill: white; fill-opacity: 0; transition: fill-opacity 0.15s }
.mount { fill: var(--tint); stroke: var(--surface); stroke-width: 4 }
.slot { stroke: var(--surface); stroke-width: 3.5; stroke-linecap: round }
.rivet { fill: var(--surface); stroke: var(--tint); stroke-width: 5 }

text {
  fill: white;
  stroke: var(--abyss);
  stroke-width: 6;
  stroke-linejoin: round;
  paint-order: stroke;
  font-size: var(--label-size);
  text-anchor: middle;
  pointer-events: none;
  opacity: 0;
}

.pin:is(.hovered, :focus-visible, .held) .target { fill-opacity: 0.25 }
.pin:is(.hovered, :focus-visible, .held) text { opacity: 1 }
.pin:focus-visible .target { stroke: white; stroke-width: 2 }

.unreachable { fill: none; stroke: var(--refused); stroke-width: 5; stroke-linecap: round }

@media (max-width: 640px) {
  .target { r: 50px }
}
