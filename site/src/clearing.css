.clearing {
  position: relative;
  container-type: inline-size;
  margin-inline: auto;
}

/* The clearing is as large as it can be with the header and the prompt still in view. */
.clearing.wide { width: min(100%, max(36rem, (100dvh - 12.5rem) * 1000 / 680)) }

svg {
  display: block;
  width: 100%;
  height: auto;
  overflow: visible;
  pointer-events: none;
}

.member {
  position: absolute;
  display: block;
  padding: 0;
  border-radius: 50%;
  background: none;
  translate: -50% -50%;
  cursor: pointer;
}

.shadow { fill: rgb(40 60 30 / 0.22) }

.name {
  position: absolute;
  top: 100%;
  left: 50%;
  translate: -50% -10%;
  padding: 0.05em 0.6em;
  border-radius: 1em;
  background: var(--paper);
  box-shadow: 0 1px 2px rgb(40 60 30 / 0.35);
  font-size: clamp(0.7rem, 1.65cqw, 1rem);
  font-weight: 700;
  line-height: 1.35;
  white-space: nowrap;
}
