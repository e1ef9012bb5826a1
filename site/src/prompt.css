.prompt {
  position: relative;
  z-index: 3;
  align-self: end;
  display: flex;
  align-items: center;
  gap: 0.5rem 1.25rem;
  min-height: var(--prompt-height);
  padding: 0.5rem 1.25rem;
  border: 1px solid var(--paper-edge);
  border-radius: 16px;
  background: var(--paper);
  box-shadow: var(--paper-shadow);
}

/* Where app.css has the ledger beside the clearing, a long prompt grows upward into the gap below
   the lowest names, and after that downward. */
@media (width > 56.25em) {
  .prompt { margin-top: -1rem }
}

.words { flex: 1 }
p { max-width: none; margin: 0 }
.report { font-size: 0.95rem; line-height: 1.4 }

.instruction {
  margin-top: 0.15rem;
  color: var(--vermilion);
  font: 700 1.15rem / 1.3 var(--font-heading);
}

.actions { display: grid; gap: 0.3rem; width: 12.5rem }
.actions button, .take-back { height: auto; min-height: 2.4rem; padding-block: 0.2rem; line-height: 1.15 }

/* It's at the top, so that no report can push it off a phone or out from under a thumb. */
.take-back { float: right; width: 5.75rem; margin-left: 0.5rem; padding-inline: 0.2rem; white-space: normal }

/* The King's has no price to show, and his replies leave the words little room. */
.take-back.free { width: 2.9rem }

.actions [aria-disabled=true], .take-back[aria-disabled=true] {
  border: 1px dashed var(--paper-edge);
  background: none;
  box-shadow: none;
  color: var(--faded-ink);
  opacity: 0.8;
}

small { display: block; color: var(--faded-ink); font-size: 0.72rem; font-weight: 400 }

/* There's room to give Take back a column of its own. */
@media (width > 68.75em) {
  .words { display: flex; flex-direction: row-reverse; align-items: center }
  .words > div { flex: 1 }
}

/* At style.css's width for a phone it's under the clearing, and a long report scrolls the page. */
@media (max-width: 40em) {
  .prompt { flex-wrap: wrap; gap: 0.35rem 0.5rem; padding: 0.4rem 0.6rem }
  .report { font-size: 0.85rem; line-height: 1.3 }
  .instruction { font-size: 1rem }
  .actions { grid-template-columns: 1fr 1fr; width: 100% }
  .actions button { padding-inline: 0.3rem; font-size: 0.82rem; white-space: normal }
  .take-back { width: 5.25rem; height: 2.2rem; min-height: 0; margin-left: 0.3rem; padding: 0; font-size: 0.82rem }
}
