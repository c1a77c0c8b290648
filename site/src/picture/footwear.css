path { stroke-linejoin: round }
.halo { fill: none; stroke: #fff; stroke-width: 7 }
.leather { fill: var(--bright) }
.trim { fill: #fff6e6 }
.seam { fill: none; stroke: var(--deep); stroke-width: 2 }
.wheel { fill: #ffd34d; stroke: var(--deep); stroke-width: 2 }
.lace { stroke: #fff; stroke-width: 2.5 }
.gap { fill: #fff5; stroke: var(--deep); stroke-width: 1.6; stroke-dasharray: 4 4; opacity: 0.6 }
.weight { pointer-events: none }
.weight rect { fill: var(--deep); stroke: #fff; stroke-width: 2 }
.weight text { fill: #fff; font-size: 16px; font-weight: 700; text-anchor: middle }
