.floor { display: block; width: 100%; height: 100%; user-select: none; text-rendering: geometricPrecision }

.list-0 { color: #1f8a80 }
.list-1 { color: #7a58c9 }
.list-2 { color: #c2548a }
.list-3 { color: #3578c9 }

.rug { fill: currentColor; fill-opacity: 0.11; stroke: currentColor; stroke-opacity: 0.65; stroke-width: 2.5 }
.label rect { fill: currentColor }
.label text { fill: #fff; font-size: 14px; font-weight: 700; text-anchor: middle }

/* Where the briefing is under the office, this leaves room for its start. */
@media (width < 56rem) and (orientation: portrait) {
  .floor { height: auto; min-height: 0; max-height: max(100dvh - 27rem, 11rem) }
  :global(.in-play) .floor { max-height: none }
}
