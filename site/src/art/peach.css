.peach { flex: none; width: var(--peach-width, 2rem); height: auto }
path { fill: none }
.fruit { fill: #e6d5b2 }
.won .fruit { fill: #ffb48c }
.won .blush { fill: #ee6a62 }
.won .leaves { fill: #3f9160 }
