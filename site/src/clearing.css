.clearing {
  position: relative;
  container-type: inline-size;
  width: 100%;
  margin-inline: auto;
}

/* The clearing is as large as it can be with the header and the prompt still in view.
   1000 by 680 is the size of the wide Shape in seating.stet. */
.clearing.wide { width: min(100%, max(36rem, var(--height-for-clearing) * 1000 / 680)) }

/* This leaves room for the header and the King's replies. It's in svh, so scrolling moves no monkey. */
.clearing.square { width: min(100%, max(21.25rem, 100svh - 21rem)) }

svg {
  display: block;
  width: 100%;
  height: auto;
  overflow: visible;
  pointer-events: none;
}

.threads { transition: opacity 0.4s }
.dimmed { opacity: 0.25 }

.inscription {
  position: absolute;
  top: 51%;
  left: 50%;
  width: 40%;
  margin: 0;
  color: #6b4a22;
  font: italic clamp(0.85rem, 2.2cqw, 1.35rem) / 1.25 var(--font-heading);
  text-align: center;
  text-wrap: balance;
  translate: -50% -50%;
}

.square .inscription { top: 49%; width: 50%; font-size: min(0.85rem, 4cqw) }
.inscription strong { display: block; margin-bottom: 0.3em; font-size: 1.4em; font-style: normal; line-height: 1.1 }
