.sun { fill: color-mix(in oklab, #ffe27a, #ff8a4a var(--dusk)); transition: translate 1.5s, fill 1.5s }
.cloud { fill: #fff; opacity: 0.7 }
.far-hills { fill: color-mix(in oklab, #b4d9c4, #a58fae var(--dusk)) }
.far-tree { fill: color-mix(in oklab, #8fc2a0, #7f7c9b var(--dusk)) }
.near-hills { fill: color-mix(in oklab, #acd493, #8a9a85 var(--dusk)) }
.lawn { fill: color-mix(in oklab, #8fc56b, #6a8f5e var(--dusk)) }
.shade { fill: #1d4a2a; opacity: 0.14 }
.tuft { fill: none; stroke: #2f6b34; stroke-width: 2; stroke-linecap: round; opacity: 0.35 }
.daisy { fill: #ffd34d; stroke: #fff; stroke-width: 3; paint-order: stroke }
