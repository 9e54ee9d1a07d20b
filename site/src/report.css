.report { display: grid; grid-template-columns: minmax(0, 1fr); gap: 1rem }

.verdict { display: flex; flex-wrap: wrap; align-items: center; gap: 1rem 2.5rem; padding: 1.1rem 1.4rem }
.story { flex: 1 1 18rem }
h2 { color: var(--anger); font-size: 2rem; outline: none }
.won h2 { color: var(--good) }
.story p { font-size: 1.05rem }

.buttons { display: grid; flex: 0 1 12rem; gap: 0.45rem }
.buttons button { height: 2.6rem; font-weight: 700 }

.details { display: grid; grid-template-columns: minmax(0, 1fr); gap: 0.8rem; padding: 0.6rem 1.4rem 1rem }
.comparison { margin-bottom: 0.6rem; font-size: 1.05rem }
.comparison b { color: var(--anger) }

@media (width < 56rem) {
  .buttons { flex-grow: 1 }
  .verdict, .details { padding: 0.8rem }
}
