.looks-bob { --skin: #f0bf98; --hair: #4a2c1d }
.looks-cap { --skin: #f7d2b4; --hair: #d9772b }
.looks-curls { --skin: #a66b45; --hair: #231815 }
.looks-plaits { --skin: #e6b78a; --hair: #2b2330 }
.looks-tuft { --skin: #c98f62; --hair: #3a2618 }

path { stroke-linecap: round; stroke-linejoin: round }
.blanket { fill: var(--pale); stroke: var(--pale); stroke-width: 6 }
.hem { fill: none; stroke: var(--bright); stroke-width: 2; stroke-dasharray: 7 7; opacity: 0.5 }
.shadow { fill: #1d4a2a; opacity: 0.2 }
.skin { fill: var(--skin) }
.hair { fill: var(--hair) }
.legs { stroke: var(--skin); stroke-width: 8 }
.socks { fill: none; stroke: #fff; stroke-width: 9 }
.stripes { stroke: var(--bright); stroke-width: 3 }
.shorts { fill: #44404f }
.jumper { fill: var(--bright) }
.knit { stroke: var(--pale); stroke-width: 4; stroke-linecap: butt }
.sleeve { stroke: var(--deep); stroke-width: 10 }
.cheek { fill: #e4574a; opacity: 0.3 }
.eye { fill: var(--ink) }
.line { fill: none; stroke: var(--ink); stroke-width: 1.6 }

.arm, .head { transition: rotate 0.22s }
.arm-back { rotate: 18deg }
.arm-front { rotate: -14deg }
.head { rotate: -8deg }
.mood-aiming .head, .mood-throwing .head { rotate: -22deg }
.mood-aiming .arm-back { rotate: 40deg }
.mood-aiming .arm-front { rotate: -124deg }
.mood-throwing .arm-front { rotate: -150deg }
.mood-cheering .arm-back { rotate: 140deg }
.mood-cheering .arm-front { rotate: -140deg }
.mood-cheering .mouth { fill: var(--ink) }
.mood-glum .head { rotate: 16deg }
.mood-glum .arm { rotate: 0deg }

@media (prefers-reduced-motion: no-preference) {
  .mood-cheering .figure { animation: jump 0.34s ease-out 12 alternate }
}

@keyframes jump { to { translate: 0 -20px } }
