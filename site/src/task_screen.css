h1 { overflow-wrap: anywhere }
form > div { flex: 1 }

.route { display: flex; flex-wrap: wrap; gap: 0.5rem 2rem; padding: 0; list-style: none }
.route li {
  position: relative;
  display: flex;
  align-items: center;
  gap: 0.6rem;
  margin: 0;
  padding: 0.5rem 0.9rem;
  border: 1px solid var(--primary-text);
  border-radius: var(--radius);
  background: var(--selected);
}
.route li.unfilled { border: 1px dashed var(--input); background: var(--muted) }
.route li.unfilled::after { content: "→" / ""; position: absolute; inset-inline-start: 100%; width: 2rem; text-align: center; color: var(--muted-foreground) }
.route small { display: block; color: var(--muted-foreground) }
