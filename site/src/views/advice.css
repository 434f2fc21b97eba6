.tactics { display: flex; flex-wrap: wrap; justify-content: space-between; gap: 0.4rem; }
.tactics label { gap: 0.3rem; }

/* The list keeps its height while it's refilled, so that what's below it doesn't jump. */
.suggestions { display: flex; flex-direction: column; gap: 0.3rem; min-height: 20.5rem; outline: none; }
.suggestion { background: var(--muted); }
.saving { font-weight: 600; font-variant-numeric: tabular-nums; }
.check { display: flex; align-items: center; gap: 0.5rem; }
