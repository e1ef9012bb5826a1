.peach { flex: none; width: var(--peach-width, 2rem); height: auto }
path { fill: #e2d6bf }
.won .fruit { fill: #ffb48c }
.won .blush { fill: #ee6a62 }
.won .leaves { fill: #3f9160 }
