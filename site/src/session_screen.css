.expectations { display: grid; gap: 0.75rem; padding: 0; list-style: none }
.expectations li { display: flex; gap: 0.75rem; margin: 0 }
.expectations :global(svg) { flex: none; width: 1.35rem; height: 1.35rem; color: var(--primary-text) }
.list li { align-items: center }
