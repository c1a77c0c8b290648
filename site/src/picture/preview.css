.trails, .change { pointer-events: none }
path { fill: none; stroke-linecap: round; stroke-linejoin: round }
.trail { stroke: var(--deep); stroke-width: 4; stroke-dasharray: 0.1 10 }
.casing { stroke: #fff; stroke-width: 8; opacity: 0.75 }
.arrow { fill: var(--deep); stroke: #fff; stroke-width: 2 }
.ghost-shoe { opacity: 0.72 }

.change rect { fill: var(--ink); stroke: #fff; stroke-width: 2 }
.change text { fill: #fff; font-size: 16px; font-weight: 700; text-anchor: middle }
.dip rect { fill: var(--strain) }
.dip text { font-size: 15px }

@media (prefers-reduced-motion: no-preference) {
  .trail { animation: march 0.5s linear 10 }
}

@keyframes march { to { stroke-dashoffset: -10.1 } }
