text { fill: var(--ink); font-weight: 700; text-anchor: middle }

.chair { fill: #5d5870; opacity: 0.5 }
.top { fill: #e9c896; stroke: #c49c62; stroke-width: 1.5 }
.laptop { fill: #dfe3ec; stroke: #9aa1b4; stroke-width: 1.5 }
.name { font-size: 15px }

.slot { fill: #fff; stroke: #8d8498; stroke-width: 1.5 }
.mark { fill: var(--anger) }

.draft path { fill: var(--anger) }
.line { fill: rgb(255 255 255 / 0.35) }
.written { fill: #fff }

.away rect { fill: #fffdf6; stroke: #b9ae9a }

.missing-mug path { fill: none; stroke: var(--ink); stroke-width: 1.5; stroke-dasharray: 3 2 }
.missing-mug text { font-size: 13px }

@media (prefers-reduced-motion: no-preference) {
  .typing .body { animation: hammer 0.16s infinite alternate }
}

@keyframes hammer {
  from { transform: translateY(0) rotate(-1.5deg) }
  to { transform: translateY(2px) rotate(1.5deg) }
}

@media (width < 44rem), (height < 36rem) {
  .name { font-size: 20px }
}
