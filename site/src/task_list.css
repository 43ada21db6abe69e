.tasks { display: grid; grid-template-columns: minmax(0, 1fr); gap: 0.5rem; margin: 0; padding: 0; list-style: none; outline: none }

li {
  display: flex;
  align-items: center;
  gap: 0.75rem;
  margin: 0;
  padding: 0.7rem 0.9rem;
  border: 1px solid var(--border);
  border-inline-start: 4px solid var(--border);
  border-radius: var(--radius);
  background: var(--card);
}
li.urgent { border-inline-start-color: var(--destructive) }
li.high { border-inline-start-color: var(--warning-mark) }
li > div { flex: 1; min-width: 0 }
li > button { flex: none }

.facts { display: flex; flex-wrap: wrap; align-items: center; gap: 0.2rem 0.75rem; margin: 0.25rem 0 0; font-size: 0.9em; color: var(--muted-foreground) }
.post, .due { display: inline-flex; align-items: center; gap: 0.25rem }
.passed-up { color: var(--primary-text) }
.overdue { color: var(--destructive); font-weight: 600 }
.latest-note { margin: 0.35rem 0 0; overflow: hidden; font-size: 0.9em; font-style: italic; text-overflow: ellipsis; white-space: nowrap }
