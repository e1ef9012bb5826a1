.clearing {
  position: relative;
  container-type: inline-size;
  width: 100%;
  margin-inline: auto;
}

/* The clearing is as large as it can be with the header and the prompt still in view. */
.clearing.wide { width: min(100%, max(36rem, (100dvh - 11rem) * 1000 / 680)) }

svg {
  display: block;
  width: 100%;
  height: auto;
  overflow: visible;
  pointer-events: none;
}

.threads { transition: opacity 0.4s }
.dimmed { opacity: 0.25 }
