header { margin-top: 1rem; }
section label :global(input.length) { width: 100%; }
.screw-fields { display: grid; grid-template-columns: repeat(3, minmax(0, 1fr)) auto; align-items: end; gap: 0.4rem; }
.screw-fields label { gap: 0.1rem; color: var(--muted-foreground); }
