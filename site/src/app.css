.page { display: flex; flex-direction: column; gap: 0.7rem; min-height: 100dvh; padding: 0.7rem 1.2rem 1rem; background: var(--paper); color: var(--ink) }
.page > :global(*) { width: 100%; max-width: 100rem; margin-inline: auto }

.game { display: grid; grid-template: minmax(0, 1fr) / minmax(0, 1fr) min(21.5rem, 36vw); gap: 1rem; height: max(100dvh - 5.5rem, 17rem) }
aside { display: flex; flex-direction: column; gap: 0.7rem; min-height: 0 }

@media (width < 56rem) and (orientation: portrait) {
  .page { padding: 0.5rem }
  .game { grid-template: auto / minmax(0, 1fr); gap: 0.7rem; height: auto }
}
