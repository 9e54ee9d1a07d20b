.briefing { display: flex; flex: 1; flex-direction: column; gap: 0.8rem; padding: 1.1rem; overflow-y: auto; line-height: 1.4 }
.briefing > * { flex: none }

hgroup p { color: var(--muted-foreground); font-size: 0.8rem; font-weight: 700; letter-spacing: 0.06em; text-transform: uppercase }
h2 { font-size: 1.55rem; line-height: 1.15 }
button { height: 3.3rem; border-radius: 0.9rem; font-size: 1.2rem; font-weight: 700 }

ul { display: grid; gap: 0.7rem; margin: 0; padding: 0; list-style: none }
li { display: flex; align-items: center; gap: 0.7rem }
li svg { flex: none; width: 4.3rem; height: 4.3rem }
