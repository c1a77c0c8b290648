text { text-anchor: middle; font-weight: 700 }
.ring-aimed { fill: #fff8; stroke: #fff; stroke-width: 3 }
.ring-spills { fill: #fff; stroke: var(--strain); stroke-width: 5 }
.plate { fill: #fff }
.gauge { fill: #ffeab0; transition: clip-path 0.25s }
.rim { fill: none; stroke: var(--ink); stroke-width: 2.5 }
.load { fill: var(--ink); font-size: 21px }
.long { font-size: 18.5px }
.limit { font-size: 0.8em; font-weight: 400 }
.pin { fill: var(--ink) }
.letter { fill: #fff; font-size: 15px }

.high .plate { fill: #d9ddd2 }
.high .gauge { fill: #e3d5a4 }
.high .rim { stroke-width: 1.5; stroke-dasharray: 4 4 }
.high .pin { fill: #6d645b }

.full .gauge { fill: #ffc53d }
.over .gauge { fill: var(--strain) }
.over .load { fill: #fff }
