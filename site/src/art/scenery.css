.landscape {
  position: fixed;
  inset: 0;
  z-index: -1;
  width: 100%;
  height: 100%;
}

.waterfall { fill: #e9f7f3; opacity: 0.85 }

.spray {
  fill: none;
  stroke: #a5d0d0;
  stroke-width: 3;
  stroke-linecap: round;
  stroke-dasharray: 70 45 25 60;
}

.cloud { fill: #fffaf0; opacity: 0.9 }
.curl { fill: none; stroke: #ecc9a2; stroke-width: 2; stroke-linecap: round }

.facets { filter: brightness(0.85) }
.turf { fill: #5d8f55 }
.grass { fill: #9cc276 }
.earth { fill: #f1e2b6 }

.ring, .tuft {
  fill: none;
  stroke-width: 2;
  stroke-linecap: round;
  vector-effect: non-scaling-stroke;
}

.ring { stroke: #dfca94 }
.tuft { stroke: #6fa05c }
.petal { fill: #fbd5d8 }
