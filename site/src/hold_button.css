.hold {
  display: flex;
  flex: 1;
  align-items: center;
  justify-content: center;
  gap: 0.8rem;
  min-width: 0;
  height: 6rem;
  margin-bottom: 7px;
  border-radius: 1.2rem;
  background: var(--pause);
  box-shadow: 0 7px 0 #1b2f80;
  color: #fff;
  touch-action: none;
  user-select: none;
  -webkit-user-select: none;
  transition: translate 0.05s, box-shadow 0.05s;
}

.hold[aria-pressed="true"] { background: #1b2f80; box-shadow: 0 1px 0 #101c50; translate: 0 6px }
.hold :global(svg) { width: 2.3rem; height: 2.3rem; fill: currentColor }

/* The count stands in for the icon, which leaves the words their room. */
:global(.count-in) + .hold :global(svg) { display: none }
:global(.count-in) + .hold span { text-align: center }

span { display: grid; width: 11.5rem; min-width: 0; text-align: start }
strong { font-size: 1.45rem; line-height: 1.2 }
small { color: #d5ddff; font-size: 0.85rem }

@media (width < 56rem) and (orientation: portrait) {
  .hold { height: 4.8rem }
}
