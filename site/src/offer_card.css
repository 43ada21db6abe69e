.offer { border: 2px solid var(--primary-text) }
h2 { display: flex; align-items: center; gap: 0.5rem; font-size: 1.2rem }
h2 :global(svg) { flex: none; color: var(--primary-text) }
h3 { font-size: 0.9rem; color: var(--muted-foreground) }
.columns > div { align-content: start }
