.flush { fill: var(--anger); opacity: 0; transition: opacity 0.25s }
.on_edge .flush { opacity: 0.2 }
.furious .flush { opacity: 0.52 }

.eyes, .brows, .mouth, .glasses { fill: none; stroke: var(--ink); stroke-linecap: round; stroke-linejoin: round }
.eyes { stroke-width: 4.2 }
.brows, .mouth { stroke-width: 2.4 }
.glasses { stroke-width: 1.5; fill: rgb(255 255 255 / 0.2) }
.furious .mouth { fill: var(--ink) }

.lamp { fill: #66738a }
.furious .lamp { fill: var(--anger) }

.portrait { width: 2.4rem; height: 2.4rem; flex: none; overflow: visible }
