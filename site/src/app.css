.page {
  max-width: 100rem;
  min-height: 100dvh;
  margin-inline: auto;
  padding: 0.75rem 1.25rem;
  background: none;
  color: var(--ink);
  isolation: isolate;
}

h1 {
  margin: 0;
  font-size: 1.6rem;
  font-weight: 700;
}
