.selection-bar { display: flex; flex-wrap: wrap; align-items: center; justify-content: center; gap: 0.3rem 1rem; min-height: 3.6rem; padding: 0.4rem 0.8rem; border-top: 1px solid var(--border); text-align: center; outline: none; }
.identity { min-width: 8rem; color: var(--muted-foreground); }
.identity strong { color: var(--foreground); }
.set { display: flex; align-items: center; gap: 0.35rem; }

/* Room is kept for a second row, or selecting a part would resize the board under the pointer. */
@media (width < 80rem) {
  .selection-bar { min-height: 6.4rem; }
}
