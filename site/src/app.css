.page {
  --extra-row: 0rem;
  --prompt-height: 6.25rem;

  /* The 11rem is for the header, the prompt and the page's padding. */
  --height-for-clearing: calc(100dvh - 11rem - var(--extra-row));

  max-width: 100rem;
  min-height: 100dvh;
  margin-inline: auto;
  padding: 0.75rem 1.25rem;
  background: none;
  color: var(--ink);
  overflow: clip;
  isolation: isolate;
}

h1 {
  margin: 0;
  font-size: 1.6rem;
  font-weight: 700;
}

header {
  position: relative;
  z-index: 1;
  display: flex;
  flex-wrap: wrap;
  align-items: center;
  gap: 0.5rem 1.5rem;
}

.trials {
  gap: 0.3rem;
  padding: 3px;
  border: 0;
  box-shadow: none;
}

.trials :global([role=tab]) {
  display: grid;
  place-content: center;
  justify-items: center;
  gap: 1px;
  width: 2.9rem;
  height: 2.6rem;
  margin: 0;
  padding: 0;
  border: 0;
  border-radius: 10px;
  background: rgb(255 248 232 / 0.75);
  box-shadow: none;
  color: var(--ink);
}

.trials :global([role=tab]:hover) { background: var(--paper) }
.trials :global([aria-selected=true]) { background: var(--paper); box-shadow: 0 0 0 2px var(--vermilion) }

.size {
  font: 700 1.1rem / 1 var(--font-heading);
  font-variant-numeric: lining-nums;
}

.peaches { --peach-width: min(0.8rem, 3.6vw); display: flex }

/* The riddles' tabs are shorter, and take two rows where the trials' take one. */
.riddles { --extra-row: 1.75rem }
.riddles .trials { display: grid; grid-template-columns: repeat(7, 1fr); row-gap: 0.25rem }
.riddles .trials :global([role=tab]) { height: 2.05rem; min-height: 0 }
.riddles .size { font-size: 0.95rem }
.riddles .peaches { --peach-width: min(0.7rem, 3.6vw) }

.trial {
  display: grid;
  grid-template-columns: minmax(0, 1fr) 20rem;
  gap: 1.25rem;
  margin: 0;
  padding: 0;
}

/* The first row ignores the prompt's height, so that the monkeys never move under the pointer. */
.court {
  display: grid;
  grid-template-rows: minmax(var(--height-for-clearing), auto) minmax(var(--prompt-height), auto);
  align-items: center;
}

/* The court decides the height, and a long record scrolls within it. */
aside {
  position: relative;
  display: grid;
  grid-template-rows: auto minmax(0, 1fr);
  contain: size;
}

/* This stands in for the ledger, on a screen where that's out of sight. */
.sticks { display: none; margin: 0 0 0 auto; font-size: 0.8rem; font-weight: 700 }

.tools { display: flex; gap: 0.25rem; margin-left: auto }
.tools button { color: var(--ink) }

.page :global(dialog.confirm) { border: 2px solid var(--gold); background: var(--paper); color: var(--ink) }
.page :global(dialog.confirm h2) { font: 700 1.3rem var(--font-heading) }

/* style.css lists the widths that the sheets share. These three keep the header in one row. */
@media (max-width: 83.75em) {
  header { column-gap: 0.75rem }
  h1 { font-size: 1.35rem }
}

@media (max-width: 78.75em) {
  .label { display: none }
  .trial { grid-template-columns: minmax(0, 1fr) 17rem }

  /* The words wrap more here, so any spare height goes below the prompt, for it to grow into. */
  .court { grid-template-rows: auto minmax(var(--prompt-height), auto); align-content: start; min-height: calc(100dvh - 7.5rem - var(--extra-row)) }
}

@media (max-width: 68.75em) {
  .trials :global([role=tab]) { width: 2.6rem }
  .roles button { padding-inline: 0.5rem; font-size: 0.8rem }
}

/* The ledger no longer fits beside the clearing. */
@media (max-width: 56.25em) {
  .page { padding-inline: 0.6rem }
  .trial { grid-template-columns: minmax(0, 1fr); gap: 0.75rem }
  .court { grid-template-rows: none; min-height: 0 }
  aside { contain: none }
  .sticks { display: block }
}

/* This is style.css's width for a phone. */
@media (max-width: 40em) {
  .page { padding-top: 0.25rem }
  header { gap: 0.15rem 0; margin-bottom: 0.25rem }
  h1 { font-size: 1.15rem }
  .tools { gap: 0 }
  .tools button { padding-inline: 0.55rem }
  .trials { order: 1; width: 100% }
  .roles, .sticks { order: 2 }
  .roles button { padding-inline: 0.35rem; font-size: min(0.8rem, 4.6vw) }
  .sticks { flex: 1 1 5.5rem; font-size: 0.75rem; line-height: 1.15; text-align: right }
  .trials :global([role=tab]) { flex: 1; width: auto; min-width: 0; height: 2.3rem }
}

/* The look makes these taller on a touch screen, and a short phone can't spare that. */
@media (max-width: 40em) and (max-height: 46.25em) {
  .tools button { height: 2.1rem; min-height: 0 }
  .roles { height: 2.1rem; min-height: 0 }
  .roles button { height: 100%; min-height: 0 }
  .trials :global([role=tab]) { min-height: 0 }
  .riddles .trials :global([role=tab]) { height: 1.85rem }
}
