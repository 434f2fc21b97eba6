.sketch { width: 100%; height: 8rem; border-radius: var(--radius); background: #0f4632; }
