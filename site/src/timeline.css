svg { overflow: visible }
.timeline { flex: none; width: calc(100% - 2.4rem); height: 64px; margin: 0.3rem auto 0 }

text { fill: var(--muted-foreground); font-size: 11px; text-anchor: middle }
.track { fill: rgb(120 100 60 / 0.08) }
.pause { fill: var(--pause); opacity: 0.22 }
.replies { fill: var(--anger) }
.errand { fill: #f0ad00 }
.errand.done { fill: var(--good) }
.errand.late { fill: var(--anger) }
.needle { fill: var(--ink) }

.key { display: flex; flex: none; flex-wrap: wrap; justify-content: center; gap: 0 0.9rem; margin: 0; padding: 0; color: var(--muted-foreground); font-size: 0.78rem; list-style: none }
.key li { display: flex; align-items: center; gap: 0.3rem }
.key svg { width: 10px; height: 10px }
.key .sample-face { width: 16px }

@media (width < 56rem) {
  .key { column-gap: 0.3rem; font-size: 0.65rem }
  .key li { gap: 0.2rem }
}

/* On a narrow stage the hours would run together, so every other one is left out. */
@container (width < 21rem) {
  text:nth-of-type(even) { display: none }
}

@media (height < 30rem) {
  :global(.game) :is(.timeline, .key) { display: none }
}

@media (height < 41rem) and (width < 56rem) and (orientation: portrait) {
  :global(.in-play) :is(.timeline, .key) { display: none }
}
