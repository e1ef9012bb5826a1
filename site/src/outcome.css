.outcome {
  position: absolute;
  left: 50%;
  z-index: 2;
  display: grid;
  border: 2px solid var(--gold);
  border-radius: 18px;
  background: var(--paper);
  box-shadow: var(--paper-shadow);
  text-align: center;
  translate: -50% -50%;

  /* The fade ends at the arrival time, which outcome.stet sets, and the buttons work from then on. */
  --fade-time: 0.4s;
  animation: arrive var(--fade-time) calc(var(--arrival-time) - var(--fade-time)) backwards;
}

h2 { margin: 0; font: 700 1.35em / 1.15 var(--font-heading) }
ul { display: grid; margin: 0; padding: 0; list-style: none }

li {
  display: flex;
  align-items: center;
  margin: 0;
  line-height: 1.2;
  text-align: left;
  animation: arrive 0.35s calc(0.9s + var(--order) * 0.2s) backwards;
}

.havoc { margin: 0; line-height: 1.3 }
.turning-point { margin: 0; color: var(--vermilion); line-height: 1.2 }
.missed { color: var(--faded-ink); text-decoration: line-through }
.buttons { display: flex; justify-content: center }

/* A press that began before the card had come mustn't end as a click. */
button[aria-disabled=true] { pointer-events: none }

/* Every troop leaves a space of 40 by 18cqw inside its ring, and the card scales to stay in that. */
@media (width > 40em) {
  .outcome {
    --peach-width: 1.4em;
    top: 49.8%;
    grid-template-columns: minmax(12.8em, min-content) auto;
    justify-content: space-evenly;
    align-items: center;
    gap: 0.3em 0.4em;
    width: 39.7cqw;
    padding: 1cqw 0.2em;
    border-radius: 1em;
    font-size: min(1.94cqw, 0.3rem + 1.1cqw);
  }

  h2 { grid-column: 1 / -1 }
  li { gap: 0.3em; font-size: 1em; white-space: nowrap }
  .havoc, .turning-point { font-size: 1em; text-align: left }
  .buttons { grid-area: 2 / 2; flex-direction: column; gap: 0.45em }
  button { height: 2.4em; min-height: 0; padding: 0 0.4em; border-radius: 0.7em; font-size: 1em }

  /* This card has two more lines to fit. */
  .outcome:has(.turning-point) { --peach-width: 1.1em; row-gap: 0.2cqw; padding-block: 0.5cqw }
  .turning-point + .buttons { grid-row: 2 / 4 }
}

/* At style.css's width for a phone, all of it scales with the clearing, to fit inside the ring. */
@media (max-width: 40em) {
  .outcome { --peach-width: 6cqw; top: 51%; gap: 1.8cqw; width: 56cqw; padding: 2.4cqw }
  h2 { font-size: 4.8cqw }
  ul { gap: 0.8cqw }
  li { gap: 1.2cqw; font-size: 3.6cqw }
  .havoc { font-size: 4cqw }
  .turning-point { font-size: 3.6cqw }
  .buttons { gap: 1.8cqw }
  button { height: 11cqw; min-height: 0; padding: 0 2.4cqw; font-size: 3.8cqw }

  /* A riddle's card has more to say in the same room. */
  .riddle { --peach-width: 4.8cqw; gap: 1.2cqw; padding-block: 2cqw }
  .riddle ul { gap: 0.4cqw }
}

@keyframes arrive {
  from { opacity: 0; scale: 0.6 }
}
