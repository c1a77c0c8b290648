.fork { opacity: 1; cursor: default; outline: none; -webkit-tap-highlight-color: transparent }
.fork[aria-disabled="false"] { cursor: pointer }
.target { fill: transparent }
.fork:focus-visible .target { stroke: var(--ink); stroke-width: 3; stroke-dasharray: 8 5 }
.glow { fill: #fff8; stroke: #fff; stroke-width: 3 }
.glow.spills { fill: #fff; stroke: var(--strain); stroke-width: 5 }
.at-hand { cursor: pointer }

/* This is the fork that a hint points to. */
.fork[aria-current="true"] .glow { stroke: #ffd34d; stroke-width: 12 }
