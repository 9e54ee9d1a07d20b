svg { overflow: visible }
.timeline { flex: none; width: calc(100% - 2.4rem); height: 64px; margin: 0.3rem auto 0 }

text { fill: var(--muted-foreground); font-size: 11px; text-anchor: middle }
.track { fill: rgb(120 100 60 / 0.08) }
.pause { fill: var(--pause); opacity: 0.22 }
.replies { fill: var(--anger) }
.errand { fill: #f0ad00 }
.errand.done { fill: var(--good) }
.errand.late { fill: var(--anger) }
.needle { fill: var(--ink) }
