.goals { display: grid; gap: 0.25rem; margin: 0; padding: 0; list-style: none }
li { display: flex; align-items: center; gap: 0.5rem }
b { margin-inline-start: auto; padding-inline-start: 0.8rem; white-space: nowrap }
.met b { color: var(--good) }

.star { display: inline-flex; color: #a99d86 }
.star :global(svg) { width: var(--star-size, 1.2rem); height: var(--star-size, 1.2rem) }
.lit { color: #c98a00 }
.lit :global(svg) { fill: var(--urgent) }
