.replies {
  display: grid;
  grid-template-columns: repeat(2, 11rem);
  gap: 0.3rem;
  align-self: start;
  margin-top: 0.25rem;
}

button {
  justify-content: start;
  gap: 0.35rem;
  height: auto;
  min-height: 0;
  padding: 0.2rem 0.5rem;
  font-size: 0.78rem;
  line-height: 1.15;
  text-align: left;
  white-space: normal;
}

small { display: block; color: var(--faded-ink); font-size: 0.72rem; font-weight: 400 }

/* This is style.css's width for a phone. */
@media (max-width: 40em) {
  .replies { grid-template-columns: 1fr 1fr; width: 100%; margin-top: 0 }
  button { min-height: 2.75rem; gap: 0.3rem; padding-inline: 0.35rem; font-size: 0.76rem }
}
