/* The queue keeps its height when it's empty, so that nothing jumps about during play. */
.queue { display: grid; flex: none; grid-auto-rows: minmax(0, 1fr); gap: 0.3rem; height: 5.6rem }
.none { display: grid; place-items: center; border: 2px dashed #d8c9a8; border-radius: 1.1rem; color: var(--muted-foreground) }

.errand {
  display: flex;
  align-items: center;
  justify-content: space-between;
  gap: 0.5rem;
  padding-inline: 1rem;
  overflow: hidden;
  border-radius: 1.1rem;
  background: linear-gradient(90deg, var(--urgent) var(--left), #ffecb3 var(--left));
  line-height: 1.2;
}

.errand.late { background: var(--anger); color: #fff }
.errand p { display: grid }
.errand small { color: inherit }
.errand strong { font-size: 1.5rem; font-variant-numeric: tabular-nums; white-space: nowrap }

.feed { display: grid; flex: 1; grid-template-rows: auto 1fr; min-height: 0; padding: 0.8rem 1rem; overflow: hidden }
h2 { margin-bottom: 0.6rem; font-size: 1.05rem }
ul { display: grid; align-content: start; gap: 0.6rem; margin: 0; padding: 0; list-style: none; min-height: 0; overflow: hidden; mask: linear-gradient(to top, transparent, #000 3rem) }

.letter { display: flex; gap: 0.6rem; line-height: 1.3 }
.letter small { margin-inline-start: 0.45rem; color: var(--muted-foreground) }
.letter .held { padding: 0.05rem 0.45rem; border-radius: 1rem; background: var(--pause); color: #fff }

@media (width < 56rem) and (orientation: portrait) {
  /* Below the button, the player's thumb would hide it. */
  :global(.in-play) .queue { order: -1 }
  .queue { height: 4.6rem }
  .feed { flex: none; height: var(--feed-height) }
}

/* In a narrow column, a subject may take two lines. */
@media (width < 50rem) and (orientation: landscape) {
  .queue { height: 7.2rem }
  .errand { padding-inline: 0.7rem }
  .errand strong { font-size: 1.2rem }
}

@media (height < 24rem) and (orientation: landscape) {
  :global(.in-play) .queue { flex: 1 }
  :global(.in-play) .feed { display: none }
}
