header { display: flex; flex-wrap: wrap; align-items: center; gap: 0.4rem 0.8rem }
.title { display: flex; flex: 1; align-items: center; gap: 0.8rem }
h1 { font-size: 1.75rem; white-space: nowrap }
.mode { padding: 0.1rem 0.8rem; border: 2px solid; border-radius: 1rem; color: var(--pause); font-weight: 700 }
.restart:has(small) { width: auto; padding-inline: 0.5rem }

nav { display: flex; gap: 0.3rem }
nav button { display: grid; justify-items: center; padding: 0.3rem 0.8rem; border-radius: var(--radius); font-weight: 600; line-height: 1.2 }
nav button:hover { background: var(--edge) }
nav button[aria-current="true"] { background: var(--ink); color: #fff }
.stars { --star-size: 0.8rem; display: flex; gap: 1px; margin-top: 2px }

/* Where there's no room for both, the title is left for screen readers. */
@media (width < 70rem) {
  .title:has(.mode) h1 { position: absolute; width: 1px; overflow: hidden; clip-path: inset(50%) }
}

@media (width < 56rem) {
  h1 { font-size: 1.35rem }
  nav button { padding-inline: 0.4rem; font-size: 0.8rem }
}

@media (width < 42rem) {
  nav { order: 1; width: 100%; gap: 0 }
  nav button { flex: 1; padding-inline: 0.2rem }
}

/* In play or a replay on a small phone, the floor needs the height. */
@media (width < 23rem) {
  :global(.compact) h1 { font-size: 1.1rem }
}

@media (width < 50rem) and (orientation: landscape) {
  :global(.compact) nav { order: 0; width: auto }
  :global(.compact) h1 { font-size: 1.1rem }
}

@media (height < 24rem), (height < 44rem) and (orientation: portrait) {
  :global(.compact) nav button { padding-block: 0.45rem }
  :global(.compact) .stars { display: none }
}
