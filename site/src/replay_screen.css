.replay { display: grid; grid-template: minmax(0, 1fr) / minmax(0, 1fr) min(21.5rem, 36vw); gap: 1rem; height: calc(100dvh - 5.5rem) }
aside { display: flex; flex-direction: column; gap: 0.7rem; min-height: 0 }
aside :global(.feed) { min-height: 8rem }

.controls { display: grid; flex: none; gap: 0.4rem }
.controls div { display: grid; grid-template-columns: 1fr 2fr 1fr; gap: 0.4rem }
input { width: 100%; height: 2rem; margin: 0 }
button { height: 2.5rem; font-weight: 700; touch-action: manipulation }

/* On a small screen the floor leaves room for the controls, and the page scrolls to the rest. */
@media (width < 56rem) and (orientation: portrait) {
  .replay { grid-template: auto / minmax(0, 1fr); gap: 0.4rem; height: auto }
  .replay :global(.floor) { max-height: max(100dvh - 22.8rem, 11rem) }
  .replay :global(.stage .coach) { min-height: 0 }
  input { height: 1.75rem }
  button { height: 2.25rem }
}

@media (height < 42rem) and (orientation: landscape) {
  .replay { align-items: start; height: auto }
  .replay :global(.floor) { height: max(100dvh - 15.5rem, min(100dvh - 8rem, 18rem)) }
  .replay :global(.feed) { flex: none; height: 14rem }
}

@media (height < 24rem) and (orientation: landscape) {
  .replay :global(.floor) { height: calc(100dvh - 6rem) }
}
