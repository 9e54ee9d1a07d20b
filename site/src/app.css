.page { display: flex; flex-direction: column; gap: 0.7rem; min-height: 100dvh; padding: 0.7rem 1.2rem 1rem; background: var(--paper); color: var(--ink) }
.page > :global(*) { width: 100%; max-width: 100rem; margin-inline: auto }

.game { display: grid; grid-template: minmax(0, 1fr) / minmax(0, 1fr) min(21.5rem, 36vw); gap: 1rem; height: max(100dvh - 5.5rem, 17rem) }
aside { display: flex; flex-direction: column; gap: 0.7rem; min-height: 0 }

/* The count takes its room from the button's width, so it covers nothing, and the floor doesn't move as it ends. */
.button-row { display: flex; flex: none; gap: 0.4rem }
.count-in { display: grid; flex: 0 0 min(20%, 4.5rem); place-content: center; color: var(--pause); font-size: 4.5rem; font-weight: 800; line-height: 1 }

/* Nobody can scroll while they hold. So a day in play has just the window's height, and the floor
   gets what the other parts leave. */
.in-play { max-height: max(100dvh, 18rem) }
.in-play .game { min-height: 0 }

@media (width < 56rem) and (orientation: portrait) {
  .page { --feed-height: 14rem; padding: 0.5rem }
  .game { grid-template: auto / minmax(0, 1fr); gap: 0.7rem; height: auto }

  /* Only the feed may be below the window. */
  .in-play { max-height: calc(max(100dvh, 32rem) + 0.7rem + var(--feed-height)) }
  .in-play .game { display: flex; flex-direction: column }
  .in-play aside { flex: none }
}

@media (height < 24rem) and (orientation: landscape) {
  .compact { gap: 0.4rem; padding: 0.25rem 0.5rem 0.4rem }
  .in-play .game { flex-grow: 1; gap: 0.7rem }
}
