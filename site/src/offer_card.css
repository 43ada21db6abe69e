.offer { border: 2px solid var(--primary-text) }
h2 { display: flex; align-items: center; gap: 0.5rem; font-size: 1.2rem }
h2 :global(svg) { flex: none; color: var(--primary-text) }
h3 { font-size: 0.9rem; color: var(--muted-foreground) }
.columns > div { align-content: start }

.briefing { margin: 0; padding: 0.75rem 0.9rem; border-radius: var(--radius); background: var(--muted) }
blockquote { margin: 0; padding: 0; border: 0; color: inherit }
figcaption { margin-top: 0.5rem; font-size: 0.85em; color: var(--muted-foreground) }
