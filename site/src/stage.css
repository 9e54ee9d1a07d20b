.stage { display: flex; flex-direction: column; min-width: 0; min-height: 0; container-type: inline-size; padding: 0.6rem 0.9rem; transition: background 0.15s, box-shadow 0.15s }
.stage.paused { background: #e6ecff; box-shadow: 0 0 0 4px var(--pause) }

/* These run by the browser's clock, and would go on while the office's stands still. */
.stage.stopped :global(.floor *) { animation: none; transition: none }

.picture { position: relative; flex: 1; min-height: 0 }

.figures { display: flex; flex-wrap: wrap; align-items: baseline; justify-content: space-between; gap: 0 1rem; padding-inline: 0.4rem; font-variant-numeric: tabular-nums }
.clock { font: 700 1.4rem / 1.5 var(--font-heading) }
.clock time { font-family: var(--font-sans); font-weight: 400 }
.preview b { color: var(--anger) }

dl { display: flex; gap: 1.2rem; margin: 0 }
dl div { display: flex; align-items: baseline; gap: 0.4rem }
dt { color: var(--muted-foreground) }
dd { margin: 0; font-size: 1.25rem; font-weight: 700 }
.held dd { color: var(--pause) }
.bad dd, .bad dt { color: var(--anger) }
.coach { flex: none; min-height: 1.5em; padding-inline: 1.2rem; font-size: 1.05rem; font-weight: 700; line-height: 1.5 }

.stamp {
  position: absolute;
  top: 50%;
  left: 50%;
  padding: 0.2em 0.6em;
  border: 0.12em solid;
  border-radius: 0.25em;
  background: rgb(255 253 248 / 0.93);
  color: var(--anger);
  font-size: clamp(1.6rem, 5vw, 3.8rem);
  font-weight: 800;
  text-transform: uppercase;
  white-space: nowrap;
  translate: -50% -50%;
  rotate: -7deg;
}

.stamp.won { color: var(--good) }

@media (prefers-reduced-motion: no-preference) {
  .stamp { animation: thump 0.25s ease-in }
}

@keyframes thump {
  from { scale: 2.4; opacity: 0 }
}

@media (width < 56rem) {
  .stage { padding: 0.4rem }
  .coach { min-height: 2.4em; padding-inline: 0.4rem; font-size: 0.9rem; line-height: 1.2 }
  .clock, dd { font-size: 1rem }
  dl { gap: 0.6rem; font-size: 0.8rem }
}

@media (width < 56rem) and (orientation: portrait) {
  .picture { display: flex; flex: initial; flex-direction: column }
  .coach:empty { display: none }
}

@media (height < 24rem) and (orientation: landscape) {
  .stage { padding: 0.2rem 0.4rem }
  .coach { min-height: 1.2em; font-size: 0.75rem; line-height: 1.2 }
}

/* The figures mustn't wrap as they grow, which would move the floor. The header names the day. */
@container (width < 25rem) {
  :global(.compact) .day { display: none }
  .figures, dl div { column-gap: 0.2rem }
}
