svg { overflow: visible }
.timeline { flex: none; width: calc(100% - 2.4rem); height: 64px; margin: 0.3rem auto 0 }

text { fill: var(--muted-foreground); font-size: 11px; text-anchor: middle }
.track { fill: rgb(120 100 60 / 0.08) }
.pause { fill: var(--pause); opacity: 0.22 }
.replies { fill: var(--anger) }
.errand { fill: #f0ad00 }
.errand.done { fill: var(--good) }
.errand.late { fill: var(--anger) }
.needle { fill: var(--ink) }

.key { display: flex; flex: none; gap: 0.8rem; margin: 0; padding: 0; color: var(--muted-foreground); font-size: 0.78rem; list-style: none }
.key li::before { content: ""; display: inline-block; width: 0.6rem; height: 0.6rem; margin-inline-end: 0.3rem; border-radius: 2px; background: var(--swatch) }

@media (width < 56rem) {
  .key { display: none }
}

@media (height < 30rem) {
  .timeline, .key { display: none }
}

@media (height < 41rem) and (width < 56rem) and (orientation: portrait) {
  :global(.in-play) .timeline { display: none }
}
