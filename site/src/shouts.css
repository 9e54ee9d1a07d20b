rect, path { fill: var(--ink) }
text { fill: #fff; font-size: 14px; font-weight: 700; text-anchor: middle }
