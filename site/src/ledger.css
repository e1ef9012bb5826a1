.ledger {
  display: flex;
  flex-direction: column;
  gap: 0.7rem;
  align-self: start;
  max-height: 100%;
  padding: 0.9rem 1.1rem;
  border: 1px solid var(--paper-edge);
  border-radius: 16px;
  background: var(--paper);
  box-shadow: var(--paper-shadow);
  text-align: center;
}

hgroup { display: block }
p, h2, figure { margin: 0 }
hgroup p { color: var(--faded-ink); font-size: 0.8rem }
h2 { font: 700 1.4rem / 1.25 var(--font-heading) }

.incense svg { display: block; width: 100%; max-width: 18rem; margin-inline: auto }
figcaption { margin-top: 0.2rem; color: var(--ink); font-size: 0.9rem }
.late { color: var(--vermilion); font-weight: 700 }
.stick { stroke: var(--vermilion); stroke-width: 3; stroke-linecap: round; transition: scale 0.8s, stroke 0.8s }
.burned .stick { stroke: #b5aca0; scale: 1 0.2 }
.ember { fill: var(--gold); stroke: rgb(243 140 50 / 0.45); stroke-width: 4 }
.bowl { fill: #4f7d6c }
.rim { stroke: #37604f; stroke-width: 4; stroke-linecap: round }

.ways {
  padding-block: 0.55rem;
  border-block: 1px solid var(--paper-edge);
  font-size: 0.9rem;
}

.ways strong {
  display: block;
  color: var(--magic);
  font: 700 2rem / 1.1 var(--font-heading);
  font-variant-numeric: lining-nums;
  animation: settle 0.5s;
}

.no-record { color: var(--faded-ink); font-size: 0.9rem }

.record {
  overflow-y: auto;
  font-size: 0.85rem;
  line-height: 1.25;
  text-align: left;
}

.record ol { margin: 0; padding: 0; list-style: none }
.record li { display: flex; align-items: center; gap: 0.45rem; margin: 0; padding-block: 0.2rem }
.given { padding: 0.4rem 0.5rem; border-radius: 10px; background: #f7ebcc }
.given:not(:first-child) { margin-top: 0.4rem }
h3 { margin: 0 0 0.1rem; color: var(--faded-ink); font: italic 700 0.9rem var(--font-heading) }

@keyframes settle {
  from { scale: 1.35; opacity: 0.2 }
}
