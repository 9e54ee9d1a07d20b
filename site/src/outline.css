/* A row is indented by its arrow. The steps shrink, so that the deepest row still has room for words. */
.outline :global(.tree-arrow) {
  justify-content: end;
  width: calc(1.6rem + var(--depth) * min(1rem, 40% / var(--generations)));
  padding-inline: 0 0.3rem;
}
