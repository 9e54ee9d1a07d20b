.options { display: flex; flex-wrap: wrap; align-items: center; gap: 0 1.2rem; margin-block: -0.3rem 0.3rem }
label { padding-block: 0.3rem }
.hiding { display: flex; align-items: center; gap: 0.6rem }
.hidden-count, .exception { color: var(--muted-foreground); font-size: 0.85rem }

/* It keeps its room while it's empty, so that the box doesn't wrap away from the finger that ticks it. */
.hidden-count { min-width: 9ch; white-space: nowrap }

.thread { display: grid; grid-template-columns: minmax(0, 1fr) 19rem; gap: 1.2rem }

/* The zoom buttons have a row of their own below the picture, so they can't cover any of it. */
.thread :global(.zoomable-buttons) { position: static; display: flex; justify-content: end; margin-top: 0.25rem }
.muted { margin-top: 0.4rem; font-size: 0.85rem }

/* The reader takes its height from the tree beside it, and scrolls. */
aside { min-height: 16rem; overflow-y: auto; contain: size }
.message { padding: 0.8rem; border-radius: 0.8rem; background: #fff2c9 }
.facts { margin-top: 0.5rem; color: var(--urgent-ink); font-size: 0.85rem }

h3 { margin: 0.9rem 0 0.5rem; color: var(--muted-foreground); font-size: 0.8rem; letter-spacing: 0.06em; text-transform: uppercase }
ol { display: grid; gap: 0.6rem; margin: 0 0 0 0.3rem; padding: 0 0 0 0.6rem; border-inline-start: 3px solid var(--edge); list-style: none }

@media (width < 56rem) {
  .thread { grid-template-columns: minmax(0, 1fr) }
  aside { min-height: 0; max-height: 22rem; contain: none }
}
