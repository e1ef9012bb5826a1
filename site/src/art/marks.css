.halo { animation: grow 0.6s cubic-bezier(0.3, 1.6, 0.6, 1) }
.halo circle { fill: #ffe692; stroke: var(--gold); stroke-width: 3 }
.rays { fill: var(--gold); animation: turn 40s linear infinite }

.hair { animation: float 2s var(--beat, 0s) ease-in-out infinite alternate }
.glow { fill: #8560c0; stroke: #c9b2ee; stroke-width: 3 }
.strand { fill: #ffd75e; stroke: #ffd75e; stroke-width: 1; stroke-linejoin: round }
.sparkle { fill: white }

.smoke {
  fill: #f4ecff;
  opacity: 0;
  animation: burst 1s ease-out;
}

@keyframes grow {
  from { scale: 0 }
}

@keyframes turn {
  to { rotate: 360deg }
}

@keyframes float {
  to { translate: 0 -6px }
}

@keyframes burst {
  from { opacity: 1; scale: 0.6 }
  45% { opacity: 1; scale: 1.15 }
  to { opacity: 0; scale: 1.4 }
}
