.top-bar { display: flex; align-items: center; gap: 0.35rem; padding: 0.5rem 0.9rem; background: var(--card); border-bottom: 1px solid var(--border); }
h1 { display: flex; align-items: center; gap: 0.5rem; margin: 0 0.6rem 0 0; color: var(--gold); font-size: 1.15rem; white-space: nowrap; }
.board-name { flex: 1; width: 0; overflow: hidden; color: var(--muted-foreground); text-overflow: ellipsis; white-space: nowrap; }

@media (width < 30rem) {
  .board-name { visibility: hidden; }
}
