/* The top post is in the middle, with a column under it for each section. Deeper posts hang from the
   side of their column, so a large chart grows down the page and not across it. */
.chart { --line: 2px solid var(--input); display: grid; justify-items: safe center; overflow-x: auto; padding: 4px 4px 1rem }
.chart > .box { width: min(19rem, 100%) }
ul { margin: 0; padding: 0; list-style: none }
li { --stem: 2px solid var(--input); position: relative; margin: 0 }
li.passes-up { --stem: 2px dashed var(--input) }
li::before, li::after, .sections::before { content: ""; position: absolute }

.units > li { padding: 0.6rem 0 0; padding-inline-start: 1.6rem }
.units > li::before { inset-block: 0 auto; inset-inline-start: 0.8rem; width: 0.8rem; height: 2.4rem; border-inline-start: var(--line); border-bottom: var(--stem) }
.units > li:not(:last-child)::after { inset-block: 0; inset-inline-start: 0.8rem; border-inline-start: var(--line) }

@media (width >= 48rem) {
  .sections { position: relative; display: flex; justify-content: safe center; width: 100%; padding-top: 1.1rem }
  .sections::before { top: 0; left: calc(50% - 1px); height: 1.1rem; border-left: var(--line) }
  .sections > li { flex: 1 0 14.5rem; max-width: 21rem; padding: 1.1rem 0.5rem 0 }
  .sections > li::before { top: 0; left: calc(50% - 1px); height: 1.1rem; border-left: var(--stem) }
  .sections > li::after { top: 0; inset-inline: 0; border-top: var(--line) }
  .sections > li:first-child::after { inset-inline-start: 50% }
  .sections > li:last-child::after { inset-inline-end: 50% }
}

@media (width < 48rem) {
  .chart { justify-items: stretch }
  .chart > .box { width: auto }
  .sections > li { padding: 0.6rem 0 0; padding-inline-start: 1.6rem }
  .sections > li::before { inset-block: 0 auto; inset-inline-start: 0.8rem; width: 0.8rem; height: 2.4rem; border-inline-start: var(--line); border-bottom: var(--stem) }
  .sections > li:not(:last-child)::after { inset-block: 0; inset-inline-start: 0.8rem; border-inline-start: var(--line) }
}

.box {
  position: relative;
  display: grid;
  grid-template-columns: minmax(0, 1fr) auto;
  gap: 0.35rem 0.5rem;
  align-items: center;
  min-width: 11rem;
  padding: 0.6rem 0.75rem;
  border: 1px solid var(--input);
  border-radius: var(--radius);
  background: var(--card);
}
.box:hover { border-color: var(--primary-text) }
.box.mine { background: var(--selected) }
.box.unfilled { border-style: dashed }
.box.unfilled:not(.mine) { background: var(--muted) }
.box.heaviest { border-color: var(--warning-mark); box-shadow: 0 0 0 2px var(--warning-mark) }
.box :global(.take) { position: relative; flex: none; margin-inline-start: auto; border: 1px solid var(--input); background: var(--card) }
.count { align-self: baseline; font-size: 0.85em; font-weight: 600; white-space: nowrap }
.unfilled .count { font-weight: 400; color: var(--muted-foreground) }
.flags { grid-column: 1 / -1; display: flex; flex-wrap: wrap; gap: 0.25rem; margin: 0 }

/* The title's link covers the whole box. */
.title { align-self: baseline; font-weight: 600; color: inherit; text-decoration: none; overflow-wrap: anywhere }
.title::after { content: ""; position: absolute; inset: 0 }

.who { grid-column: 1 / -1; min-height: 2rem; display: flex; align-items: center; gap: 0.4rem; margin: 0; font-size: 0.875rem; overflow-wrap: anywhere }
.who :global(svg) { flex: none }
.unfilled .who { color: var(--muted-foreground) }
.offered { outline: 1px solid currentColor; outline-offset: -1px; white-space: normal }

.key { display: flex; flex-wrap: wrap; justify-content: center; gap: 0.25rem 1.5rem; max-width: none; font-size: 0.85em; color: var(--muted-foreground) }
.key i { display: inline-block; width: 1.2rem; height: 0.75rem; margin-inline-end: 0.4rem; border: 1px solid var(--input); border-radius: 3px; background: var(--card) }
.key i.unfilled { border-style: dashed; background: var(--muted) }
.key i.mine { background: var(--selected) }
