.both_vouch { --tone: var(--jade) }
.both_accuse { --tone: var(--vermilion) }
.first_accuses, .second_accuses { --tone: var(--magic) }

.thread {
  animation: appear 0.5s;
  transition: opacity 0.5s;
}

.cord {
  fill: none;
  stroke: var(--tone);
  stroke-width: 4;
  stroke-linecap: round;
}

.both_accuse .cord { stroke-dasharray: 9 9 }
.first_accuses .cord, .second_accuses .cord { stroke-dasharray: 0 8 }
.settled { opacity: 0.3 }

.sign { flex: none; width: var(--sign-width, 1.3rem); height: auto }
.knot circle { fill: var(--tone); stroke: var(--paper); stroke-width: 2 }
.knot path { fill: white }

@keyframes appear {
  from { opacity: 0 }
}
