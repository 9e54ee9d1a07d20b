.envelope { fill: #fff; stroke: var(--outline, var(--anger)); stroke-width: 1.8; stroke-linejoin: round }
text { font-size: 15px; font-weight: 700; text-anchor: middle }

.pile { --outline: var(--pause) }
.pile.provoking { --outline: var(--anger) }
.pile.provoking .envelope { fill: #ffc9c2 }
.pile circle { fill: var(--outline) }
.pile text { fill: #fff }

.ping circle { fill: none; stroke: var(--anger); stroke-width: 4; opacity: 0 }
.ping text { fill: var(--pause); font-size: 19px; paint-order: stroke; stroke: #fff; stroke-width: 5 }

/* With the clock stopped it can't rise, so it starts where it would end. */
:global(.stopped) .ping text { translate: 0 -18px }

.urgent { --outline: var(--urgent-ink); --tone: var(--urgent-ink) }
.urgent.delivered { --tone: var(--good) }
.urgent.pressing, .urgent.late { --tone: var(--anger) }
.urgent .envelope { fill: var(--urgent) }
.urgent text { fill: #fff; font-size: 14px }
.dial { fill: #fff6d8; stroke: var(--urgent); stroke-width: 6 }
.time-left { fill: none; stroke: var(--tone); stroke-width: 3.5 }
.tag { fill: var(--tone) }

@media (prefers-reduced-motion: no-preference) {
  .ping circle { animation: ripple 0.45s ease-out }
  .ping text { animation: rise 0.7s ease-out forwards }
  /* It swells upward, away from the name. */
  .pressing { animation: throb 0.2s infinite alternate; transform-box: fill-box; transform-origin: bottom }
  .delivered { animation: fade 1.2s ease-in forwards }
}

@keyframes ripple {
  from { scale: 0.3; opacity: 0.9 }
}

@keyframes rise {
  to { translate: 0 -18px }
}

@keyframes throb {
  to { scale: 1.08 }
}

@keyframes fade {
  60% { opacity: 1 }
  to { opacity: 0 }
}
