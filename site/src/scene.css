.fork { opacity: 1; cursor: default; outline: none; -webkit-tap-highlight-color: transparent }
.fork[aria-disabled="false"] { cursor: pointer }
.target { fill: transparent }
.fork:focus-visible .target { stroke: var(--ink); stroke-width: 3; stroke-dasharray: 8 5 }
.at-hand { cursor: pointer }

/* This goes round the fork that a hint points to. */
.beacon { fill: #fff9; stroke: var(--ink); stroke-width: 4; stroke-dasharray: 12 7.6 }
.sparkle { fill: #ffe27a; stroke: #ffb81f; stroke-width: 14; stroke-dasharray: 4 10.14 }
