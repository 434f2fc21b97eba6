@import "stet/look";

@palette { color: #e2b54f; gray: cool }

:root { --bench: #0a0f12; --gold: #edc565; --good: #6fdca4; --bad: #ff7b7b; --font-size: 14px; }

.app { display: flex; flex-direction: column; height: 100dvh; }
.app > .alert { align-items: center; margin: 0; border-radius: 0; }
.app > main { flex: 1; min-height: 0; display: grid; grid-template-columns: 20rem minmax(0, 1fr) 20rem; }

.panel { display: flex; flex-direction: column; gap: 1.2rem; padding: 0.9rem; overflow-y: auto; background: var(--card); }
.panel > * { flex: none; }
.panel section { display: flex; flex-direction: column; gap: 0.6rem; }
.panel header { display: flex; align-items: center; justify-content: space-between; }
.panel h2 { margin: 0; font-size: 0.95rem; }
.panel p { margin: 0; }

/* A row in one of the panels' lists. */
.item { display: flex; align-items: center; gap: 0.7rem; width: 100%; padding: 0.4rem 0.6rem; border-radius: var(--radius); text-align: start; }
button.item:hover, .item[aria-pressed="true"] { background: #edc56522; }
.item .words { display: grid; flex: 1; min-width: 0; overflow-wrap: anywhere; }
.item small { color: var(--muted-foreground); }
.item .tag { min-width: 2.1rem; }
.rows { margin: 0 -0.4rem; padding: 0; list-style: none; outline: none; }
.rows li { display: flex; align-items: center; margin: 0; }
.rows .item { flex: 1 1 0; min-width: 0; }
.rows .icon { flex: none; }
.rows li > button.icon { color: var(--muted-foreground); }

input.length { width: 4.6rem; min-width: 0; text-align: end; }
.field-pair { display: grid; grid-template-columns: repeat(2, minmax(0, 1fr)); gap: 0.8rem; }

/* A name can be one long word. */
dialog { overflow-wrap: anywhere; }
dialog [role="option"] { white-space: normal; }

.app .good { color: var(--good); }
.app .bad { color: var(--bad); }

/* The list of notices moves into a dialog while that's open. A dialog is centered, with its buttons
   last, so they're never in the top of the window. The list sets its own max-height inline. */
.app :modal .toasts { --toasts-inset: 1rem 1rem auto auto; max-height: 40dvh !important; overflow-y: auto; }

@media (width < 62rem) {
  .app { height: auto; }
  .app > main { grid-template-columns: minmax(0, 1fr); }
}
