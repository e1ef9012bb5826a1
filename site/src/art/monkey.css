/* Whoever draws a monkey may set --fur, --skin, --hand and --scarf. */
.fur { fill: var(--fur, #a9622c) }
.skin { fill: var(--skin, #fbe0bd) }
.hand { fill: var(--hand, #e9b582) }
.scarf { fill: var(--scarf, #f6efdd); stroke: rgb(51 32 26 / 0.25); transition: fill 0.5s }
.ear { fill: #f2b79b }
.cheek { fill: #f29a86; opacity: 0.6 }
.pupil { fill: var(--ink) }
.mouth { fill: #8f2a22 }
.grin { fill: white; stroke: var(--ink); stroke-width: 1.6; stroke-linejoin: round }

.tail, .arm, .finger, .line { fill: none; stroke-linecap: round }
.tail { stroke: var(--fur, #a9622c); stroke-width: 6 }
.arm { stroke: color-mix(in srgb, var(--fur, #a9622c) 86%, black); stroke-width: 9 }
.finger { stroke: var(--hand, #e9b582); stroke-width: 4.5 }
.line { stroke: var(--ink); stroke-width: 2.2 }

/* --beat keeps the troop from blinking and swaying in step. */
.eyes {
  transform-origin: 0 -3px;
  animation: blink 6s var(--beat, 0s) infinite;
}

.tail {
  transform-origin: -16px 48px;
  animation: sway 2.2s var(--beat, 0s) ease-in-out infinite alternate;
}

@keyframes blink {
  0%, 96%, 100% { transform: none }
  98% { transform: scaleY(0.1) }
}

@keyframes sway {
  to { transform: rotate(-12deg) }
}
