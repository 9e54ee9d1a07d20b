header { display: flex; flex-wrap: wrap; align-items: center; gap: 0.4rem 0.8rem }
h1 { flex: 1; font-size: 1.75rem; white-space: nowrap }

nav { display: flex; gap: 0.3rem }
nav button { display: grid; justify-items: center; padding: 0.3rem 0.8rem; border-radius: var(--radius); font-weight: 600; line-height: 1.2 }
nav button:hover { background: var(--edge) }
nav button[aria-current="true"] { background: var(--ink); color: #fff }
.stars { --star-size: 0.8rem; display: flex; gap: 1px; margin-top: 2px }

@media (width < 56rem) {
  h1 { font-size: 1.35rem }
  nav button { padding-inline: 0.4rem; font-size: 0.8rem }
}

@media (width < 42rem) {
  nav { order: 1; width: 100%; gap: 0 }
  nav button { flex: 1; padding-inline: 0.2rem }
}

/* During play on a small phone, the floor needs the height. */
@media (width < 23rem) {
  :global(.in-play) h1 { font-size: 1.1rem }
}

@media (width < 50rem) and (orientation: landscape) {
  :global(.in-play) nav { order: 0; width: auto }
  :global(.in-play) h1 { font-size: 1.1rem }
}

@media (height < 24rem), (height < 44rem) and (orientation: portrait) {
  :global(.in-play) nav button { padding-block: 0.45rem }
  :global(.in-play) .stars { display: none }
}
