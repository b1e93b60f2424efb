.sponge { cursor: move; outline: none; transition: rotate 0.15s }
.afloat { transition: translate 0.9s ease-out, rotate 0.9s ease-out, scale 0.3s }
.target { fill: transparent }
.sponge:focus-visible .target { stroke: white; stroke-width: 2 }
rect { fill: var(--sponge); stroke: #c98f1c; stroke-width: 3 }
.hole { fill: #d9a02b }

@media (prefers-reduced-motion: no-preference) {
  .afloat .body { animation: bob 2.6s ease-in-out infinite alternate }
}

@keyframes bob {
  from { transform: translateY(-2px) rotate(-5deg) }
  to { transform: translateY(3px) rotate(5deg) }
}
