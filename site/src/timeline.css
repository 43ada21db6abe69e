.timeline { display: grid; margin: 0; padding: 0; list-style: none }
li { position: relative; display: flex; gap: 0.75rem; padding-bottom: 1rem }
li > div { flex: 1; min-width: 0; padding-top: 0.2rem }
p { margin: 0; overflow-wrap: anywhere }
small { padding-top: 0.3rem; white-space: nowrap; font-variant-numeric: tabular-nums }

/* A line joins each mark to the next. */
li:not(:last-child)::before {
  content: "";
  position: absolute;
  inset-block: 1.75rem 0;
  inset-inline-start: 0.85rem;
  border-inline-start: 1px solid var(--border);
}

.mark { display: grid; place-items: center; flex: none; width: 1.75rem; height: 1.75rem; border-radius: 50% }
.mark { background: var(--secondary); color: var(--muted-foreground) }
.mark.staffing { background: var(--selected); color: var(--primary-text) }
.mark.task { background: var(--success-soft); color: var(--success) }

.remark {
  margin-top: 0.35rem;
  padding: 0.5rem 0.75rem;
  border-radius: var(--radius);
  background: var(--muted);
  white-space: pre-wrap;
}

a { color: inherit; text-decoration: none }
a:hover { text-decoration: underline }
