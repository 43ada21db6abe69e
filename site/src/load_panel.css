.loads { display: grid; gap: 0.25rem; margin: 0 -0.5rem; padding: 0; list-style: none }
.loads li { display: flex; align-items: center; gap: 0.6rem; margin: 0; padding: 0.45rem 0.5rem; border-radius: var(--radius) }
.loads li > div { flex: 1; min-width: 0 }
.loads li.heaviest { --bar: var(--warning-mark); background: var(--warning-soft) }
.carrier { display: flex; flex-wrap: wrap; align-items: center; justify-content: space-between; gap: 0 0.5rem; margin: 0 0 0.3rem; overflow-wrap: anywhere }
.total { min-width: 1.5rem; font-size: 1.15rem; text-align: end; font-variant-numeric: tabular-nums }

.bar { display: flex; height: 0.5rem; overflow: hidden; border-radius: 0.25rem; background: var(--secondary) }
.own { background: var(--bar, var(--chart-1)) }
.passed { background: repeating-linear-gradient(135deg, var(--bar, var(--chart-1)) 0 2px, transparent 2px 5px) }

.legend { display: flex; gap: 1rem; font-size: 0.85em; color: var(--muted-foreground) }
.legend i { display: inline-block; width: 1.1rem; height: 0.5rem; margin-inline-end: 0.35rem; border-radius: 2px }

.flags { display: flex; flex-wrap: wrap; gap: 0.25rem; margin: 0.25rem 0 0 }
