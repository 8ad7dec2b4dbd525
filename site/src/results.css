.yours { display: flex; align-items: center; gap: 1rem; background: var(--tint) }
.yours > :global(svg) { flex: none; width: 2.25rem; height: 2.25rem; color: var(--primary-text) }
.yours hgroup { margin: 0 }
