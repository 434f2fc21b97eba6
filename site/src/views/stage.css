.stage { display: flex; flex-direction: column; min-width: 0; background: var(--bench); container-type: inline-size; }
.frame { flex: 1; min-height: 0; container-type: size; }
.frame :global(.zoomable-frame) { background: none; border: 0; }
.centered { display: grid; place-items: center; width: 100cqw; height: 100cqh; }

.switches { display: flex; flex-wrap: wrap; align-items: center; justify-content: center; gap: 0.5rem 1.2rem; padding: 0.3rem 0.8rem 0.7rem; }

.figures { display: flex; justify-content: center; gap: 0.5rem clamp(0.9rem, 5cqw, 3rem); margin: 0; padding: 0.9rem 1rem 0.2rem; }
dt { color: var(--muted-foreground); font-size: 0.75rem; white-space: nowrap; }
dd { margin: 0; font-size: clamp(1rem, 1.8vw, 1.5rem); font-weight: 600; font-variant-numeric: tabular-nums; white-space: nowrap; }
.main dd { color: var(--gold); }

/* The rows are fixed, since figures that wrapped as they grew would shift the board during a drag. */
@container (width < 30rem) {
  .figures { display: grid; grid-template-columns: repeat(3, auto); justify-content: space-evenly; }
}

@media (width < 62rem) {
  .stage { order: -1; }
  .frame { flex: none; height: min(85vw, 65dvh); }
}
