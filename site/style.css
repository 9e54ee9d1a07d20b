@import "stet/look";

@palette { color: #2f4fc4; gray: warm }

/* Red is always the storm, gold is urgent work, and blue is the player's pause. */
:root {
  --ink: #2a2438;
  --paper: #f6f0e4;
  --sheet: #fffdf8;
  --edge: #e2d8c4;
  --anger: #dc3b2e;
  --urgent: #ffc42e;
  --urgent-ink: #6b4a00;
  --pause: #2f4fc4;
  --good: #1c7d4d;
  --radius: 0.7rem;
  --font-heading: "Iowan Old Style", Charter, "Bitstream Charter", Georgia, serif;
}

body { background: var(--paper); color: var(--ink) }
h1, h2, h3, p { margin: 0 }
h2 { font-family: var(--font-heading) }

.sheet { border: 1px solid var(--edge); border-radius: 1.1rem; background: var(--sheet) }
