/* The text takes the height that's left, so that Apply stays in the window. */
.list-form { width: 56rem; max-width: calc(100vw - 1rem); --code-min-height: max(7rem, 100dvh - 32rem); --code-max-height: var(--code-min-height); }
.list-form form { grid-template-columns: minmax(0, 1fr); gap: 0.6rem; }
.list-form figure { margin: 0; color: var(--muted-foreground); }
.list-form figcaption { margin: 0; }
.list-form figure pre { margin: 0; padding: 0.2rem 0; overflow-x: auto; background: none; font-size: 0.75rem; }

/* Its height is fixed, so that nothing jumps as mistakes come and go. */
#outcome { height: 8.5rem; overflow-y: auto; }
#outcome p { margin: 0 0 0.1rem; }
