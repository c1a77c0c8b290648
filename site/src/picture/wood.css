.species-apple { --dark: #5fa457; --mid: #7cba62; --light: #9bcf73; --fruit: #f4e36a; --bark: #6b4630 }
.species-cherry { --dark: #e6a9bd; --mid: #f2c3d1; --light: #fadbe3; --fruit: #fff; --bark: #5d3a34 }
.species-hawthorn { --dark: #5c9c7f; --mid: #7db596; --light: #a0cbab; --fruit: #fffdf2; --bark: #584538 }
.species-maple { --dark: #e0a23c; --mid: #efbd4f; --light: #f8d674; --fruit: #fff0b8; --bark: #65402a }
.species-oak { --dark: #55904a; --mid: #72a851; --light: #93bf60; --fruit: #d9b56c; --bark: #574030 }

.leaves-0 { fill: var(--dark) }
.leaves-1 { fill: var(--mid) }
.leaves-2 { fill: var(--light) }
.leaf { fill: var(--dark); opacity: 0.75 }
.fruit { fill: var(--fruit) }
.bark { fill: var(--bark) }
.grain { fill: none; stroke: #000; stroke-width: 2.5; stroke-linecap: round; opacity: 0.2 }
.loose-leaf { fill: var(--light); stroke: var(--dark); stroke-width: 1.5; opacity: 0 }

@media (prefers-reduced-motion: no-preference) {
  .loose-leaf { animation: flutter 2s ease-in-out }
}

@keyframes flutter {
  10%, 70% { opacity: 1 }
  50% { translate: calc(var(--drift) * -0.4) 90px }
  to { translate: var(--drift) 190px; rotate: 420deg }
}
.dot { fill: var(--bright); stroke: #fff; stroke-width: 8 }
