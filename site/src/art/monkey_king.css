.king {
  --fur: #7d431c;
  display: block;
  overflow: visible;
  animation: hover 2.6s ease-in-out infinite alternate;
}

.plumes { fill: #d9533a; stroke: #8f2a22; stroke-linejoin: round }
.cape { fill: #9c2b20 }
.kerchief { fill: #d9533a }
.armor { fill: var(--gold) }
.hand { fill: #e9b582 }

.staff, .staff-ends, .scales, .arm, .circlet { fill: none; stroke-linecap: round }
.staff { stroke: #8f2a22; stroke-width: 6 }
.staff-ends { stroke: var(--gold); stroke-width: 8 }
.scales { stroke: #b97c14; stroke-width: 1.6 }
.arm { stroke: var(--fur); stroke-width: 10 }
.circlet { stroke: #ffd75e; stroke-width: 4 }

@keyframes hover {
  to { translate: 0 -5px }
}
