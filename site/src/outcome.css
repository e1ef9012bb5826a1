.outcome {
  --peach-width: clamp(1.6rem, 6cqw, 3.4rem);
  position: absolute;
  top: 51%;
  left: 50%;
  z-index: 2;
  display: grid;
  gap: clamp(0.4rem, 1.2cqw, 0.8rem);
  width: max(38cqw, 19rem);
  padding: clamp(0.6rem, 1.8cqw, 1.2rem);
  border: 2px solid var(--gold);
  border-radius: 18px;
  background: var(--paper);
  box-shadow: var(--paper-shadow);
  text-align: center;
  translate: -50% -50%;
  animation: arrive 0.4s 0.6s backwards;
}

h2 { margin: 0; font: 700 clamp(1.1rem, 3cqw, 1.7rem) / 1.15 var(--font-heading) }

ul {
  display: grid;
  grid-template-columns: repeat(3, 1fr);
  gap: 0.4rem;
  margin: 0;
  padding: 0;
  list-style: none;
}

li {
  display: flex;
  flex-direction: column;
  align-items: center;
  gap: 0.25rem;
  margin: 0;
  font-size: 0.8rem;
  line-height: 1.2;
  animation: arrive 0.35s calc(0.9s + var(--order) * 0.2s) backwards;
}

.havoc { margin: 0; font-size: 0.95rem }
.turning-point { margin: 0; color: var(--vermilion); font-size: 0.9rem; line-height: 1.2 }
.missed { color: var(--faded-ink); text-decoration: line-through }
.buttons { display: flex; flex-wrap: wrap; justify-content: center; gap: 0.6rem }

/* On a phone all of it scales with the clearing, so that it always fits inside the ring. */
@media (max-width: 640px) {
  .outcome { --peach-width: 6cqw; gap: 1.8cqw; width: 56cqw; padding: 2.4cqw }
  h2 { font-size: 4.8cqw }
  ul { grid-template-columns: 1fr; gap: 0.8cqw }
  li { flex-direction: row; gap: 1.2cqw; font-size: 3.6cqw; text-align: left }
  .havoc { font-size: 4cqw; line-height: 1.3 }
  .turning-point { font-size: 3.6cqw }
  .buttons { flex-wrap: nowrap; gap: 1.8cqw }
  button { height: 11cqw; min-height: 0; padding: 0 2.4cqw; font-size: 3.8cqw }

  /* A riddle's card has more to say in the same room. */
  .riddle { --peach-width: 4.8cqw; gap: 1.2cqw; padding-block: 2cqw }
  .riddle ul { gap: 0.4cqw }
}

@keyframes arrive {
  from { opacity: 0; scale: 0.6 }
}
