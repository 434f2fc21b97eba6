.export { width: 48rem; max-width: calc(100vw - 1rem); }
