svg { display: block; width: 100%; user-select: none }
text { font-size: 11px; text-anchor: middle }

.pause { fill: var(--pause); opacity: 0.13 }
.hour { stroke: var(--edge); stroke-dasharray: 3 4 }

.hours { position: relative; height: 1.4rem; container-type: inline-size; user-select: none }

/* Where the drawing's margin is less than half a label, the first and the last move inward. */
.time { position: absolute; left: clamp(2.4ch, var(--at), 100% - 2.4ch); color: var(--muted-foreground); font-size: 14px; translate: -50% }

@container (width < 28rem) {
  .long .time:nth-child(even) { display: none }
}

.link { fill: none; stroke: #e0968c }
.lineage { fill: none; stroke: var(--ink) }

.node { cursor: pointer }
.node circle { fill: #fff; stroke: var(--anger); stroke-width: 4 }
.dead-end circle { stroke: #b9ae9a }
.node:hover circle, .chosen circle { fill: #ffe9a8; stroke: var(--ink); stroke-width: 7 }
.name { fill: var(--ink); font-weight: 700; paint-order: stroke; stroke: var(--sheet); stroke-width: 3 }
