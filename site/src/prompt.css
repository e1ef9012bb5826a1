.prompt {
  position: relative;
  z-index: 3;
  display: flex;
  align-items: center;
  gap: 0.5rem 1.25rem;
  min-height: 6.25rem;
  padding: 0.6rem 1.25rem;
  border: 1px solid var(--paper-edge);
  border-radius: 16px;
  background: var(--paper);
  box-shadow: var(--paper-shadow);
}

.words { flex: 1 }
p { margin: 0 }
.report { font-size: 0.95rem; line-height: 1.4 }

.instruction {
  margin-top: 0.15rem;
  color: var(--vermilion);
  font: 700 1.15rem / 1.3 var(--font-heading);
}

.actions { display: grid; gap: 0.35rem }
