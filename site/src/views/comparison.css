.thumbnail { flex: none; width: 4.6rem; height: 3.3rem; scale: 1 -1; }
.thumbnail path { stroke: var(--gold); stroke-width: 0.6px; vector-effect: non-scaling-stroke; }
