.page { display: flex; flex-direction: column; gap: 0.7rem; min-height: 100dvh; padding: 0.7rem 1.2rem 1rem; background: var(--paper); color: var(--ink) }
.page > * { width: 100%; max-width: 100rem; margin-inline: auto }

header { display: flex; flex-wrap: wrap; align-items: center; gap: 0.4rem 0.8rem }
h1 { flex: 1; font-size: 1.75rem; white-space: nowrap }

nav { display: flex; gap: 0.3rem }
nav button { display: grid; justify-items: center; padding: 0.3rem 0.8rem; border-radius: var(--radius); font-weight: 600; line-height: 1.2 }
nav button:hover { background: var(--edge) }
nav button[aria-current="true"] { background: var(--ink); color: #fff }
.stars { --star-size: 0.8rem; display: flex; gap: 1px; margin-top: 2px }

.game { display: grid; grid-template: minmax(0, 1fr) / minmax(0, 1fr) 21.5rem; gap: 1rem; height: max(100dvh - 5.1rem, 30rem) }
aside { display: flex; flex-direction: column; gap: 0.7rem; min-height: 0 }

@media (width < 56rem) {
  .page { padding: 0.5rem }
  h1 { font-size: 1.35rem }
  nav { order: 1; width: 100% }
  nav button { flex: 1; padding-inline: 0.2rem; font-size: 0.8rem }
  .game { grid-template: auto / minmax(0, 1fr); gap: 0.7rem; height: auto }
}
