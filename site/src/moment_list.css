.moments { flex: 0 1 auto; max-height: 15rem; padding: 0.7rem 0.5rem; overflow-y: auto; line-height: 1.3 }
h2, p { padding-inline: 0.5rem }
h2 { margin-bottom: 0.3rem; font-size: 1.05rem }
ol { margin: 0; padding: 0; list-style: none }
li { margin: 0 }

button { display: grid; grid-template-columns: 2.8rem minmax(0, 1fr); width: 100%; padding: 0.35rem 0.5rem; border-radius: var(--radius); text-align: start }
button:hover { background: var(--paper) }
button[aria-current="true"] { background: #e6ecff }
b { color: var(--anger) }
.harmless b { color: var(--pause) }
