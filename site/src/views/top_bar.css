.top-bar { display: flex; align-items: center; gap: 0.35rem; padding: 0.5rem 0.9rem; background: var(--card); border-bottom: 1px solid var(--border); }
h1 { display: flex; align-items: center; gap: 0.5rem; margin: 0 0.6rem 0 0; color: var(--gold); font-size: 1.15rem; white-space: nowrap; }
.board-name { flex: 1; width: 0; overflow: hidden; color: var(--muted-foreground); text-overflow: ellipsis; white-space: nowrap; }

/* A touch screen's buttons are larger, and may have to shrink a little to stay in one row. */
@media (width < 30rem) {
  .top-bar { gap: 0; padding-inline: 0.5rem; }
  .top-bar :global(.icon) { flex: 0 1 auto; min-width: 0; }
  .board-name { visibility: hidden; }
}

@media (width < 24rem) {
  h1 { display: none; }
}
