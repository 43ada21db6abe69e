.briefing { margin: 0; padding: 0.75rem 0.9rem; border-radius: var(--radius); background: var(--muted) }
blockquote { margin: 0; padding: 0; border: 0; color: inherit }
figcaption { margin-top: 0.5rem; font-size: 0.85em; color: var(--muted-foreground) }
