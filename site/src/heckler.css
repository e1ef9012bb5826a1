.heckler {
  display: grid;
  grid-template-columns: 1fr 8.25rem;
  align-items: center;
  gap: 0.25rem;
}

p {
  position: relative;
  justify-self: end;
  margin: 0;
  padding: 0.65rem 0.8rem;
  border-radius: 14px;
  background: var(--ink);
  color: var(--paper);
  font: italic 1.02rem / 1.25 var(--font-heading);
  transform-origin: 100% 50%;
  animation: speak 0.25s;
}

p::after {
  content: "";
  position: absolute;
  top: calc(50% - 0.5rem);
  left: calc(100% - 1px);
  border: 0.5rem solid transparent;
  border-left-color: var(--ink);
}

q { quotes: none }

@keyframes speak {
  from { scale: 0.85; opacity: 0 }
}
