.help {
  width: min(42rem, 100vw - 1.5rem);
  max-width: none;
  border: 2px solid var(--gold);
  background: var(--paper);
  color: var(--ink);
}

h2 { margin: 0; outline: none; font: 700 1.6rem var(--font-heading) }
p, ul { margin: 0.8rem 0; color: inherit; font-size: 0.95rem }
ul { padding: 0.4rem 0.9rem; border-radius: 12px; background: #f7ebcc; list-style: none }
li { --sign-width: 1.75rem; display: flex; align-items: center; gap: 0.7rem; margin: 0.45rem 0 }
.keys { color: var(--faded-ink) }

@media (hover: none) {
  .keys { display: none }
}
