.outcome {
  --peach-width: clamp(1.6rem, 6cqw, 3.4rem);
  position: absolute;
  top: 51%;
  left: 50%;
  z-index: 2;
  display: grid;
  gap: clamp(0.4rem, 1.2cqw, 0.8rem);
  width: max(38cqw, 19rem);
  padding: clamp(0.6rem, 1.8cqw, 1.2rem);
  border: 2px solid var(--gold);
  border-radius: 18px;
  background: var(--paper);
  box-shadow: var(--paper-shadow);
  text-align: center;
  translate: -50% -50%;
  animation: arrive 0.4s 0.6s backwards;
}

h2 { margin: 0; font: 700 clamp(1.1rem, 3cqw, 1.7rem) / 1.15 var(--font-heading) }

ul {
  display: grid;
  grid-template-columns: repeat(3, 1fr);
  gap: 0.4rem;
  margin: 0;
  padding: 0;
  list-style: none;
}

li {
  display: flex;
  flex-direction: column;
  align-items: center;
  gap: 0.25rem;
  margin: 0;
  font-size: 0.8rem;
  line-height: 1.2;
  animation: arrive 0.35s calc(0.9s + var(--order) * 0.2s) backwards;
}

.havoc { margin: 0; font-size: 0.95rem }
.missed { color: var(--faded-ink); text-decoration: line-through }
.buttons { display: flex; flex-wrap: wrap; justify-content: center; gap: 0.6rem }

@media (max-width: 640px) {
  .outcome { width: 58cqw }
  ul { grid-template-columns: 1fr }
  li { flex-direction: row; text-align: left }
  button { padding-inline: 0.6rem; font-size: 0.85rem }
}

@keyframes arrive {
  from { opacity: 0; scale: 0.6 }
}
