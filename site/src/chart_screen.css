/* The top post is in the middle, with a column under it for each section. Deeper posts hang from the
   side of their column, and sections wrap, so a large chart grows down the page and not across it. */
.chart { --line: 2px solid var(--input); overflow-x: auto; padding: 4px 4px 1rem }
ul { margin: 0; padding: 0; list-style: none }

/* An item's ::before is its own stem, and its ::after is the line that it shares with its siblings. */
li { --stem: 2px solid var(--input); position: relative; margin: 0; padding: 0.6rem 0 0; padding-inline-start: 1.6rem }
li.passes-up { --stem: 2px dashed var(--input) }
li::before, li::after, .sections::before { content: ""; position: absolute }
li::before { top: 0; inset-inline-start: 0.8rem; width: 0.8rem; height: 2.4rem; border-inline-start: var(--line); border-bottom: var(--stem) }
li:not(:last-child)::after { inset-block: 0; inset-inline-start: 0.8rem; border-inline-start: var(--line) }

@media (width >= 48rem) {
  .chart > .box { width: 19rem; margin-inline: auto }
  .sections { position: relative; display: flex; flex-wrap: wrap; justify-content: center; padding-top: 1.1rem }
  .sections::before { top: 0; left: calc(50% - 1px); height: 1.1rem; border-left: var(--line) }
  .sections > li { padding: 1.1rem 0.5rem 1.25rem }
  .sections > li::before { inset-inline-start: calc(50% - 1px); height: 1.1rem; border: 0; border-inline-start: var(--stem) }
  .chart .sections > li::after { inset: 0 0 auto; border: 0; border-top: var(--line) }
  .chart .sections > li:first-child::after { inset-inline-start: 50% }
  .chart .sections > li:last-child::after { inset-inline-end: 50% }
}

/* When the sections wrap, a line down the side joins each row to the next. */
@media (48rem <= width < 70rem) {
  .sections > li { width: 50% }
  .sections:has(> :nth-child(3)) { justify-content: start }
  .chart .sections:has(> :nth-child(3)) > li:first-child::after { inset-inline-start: 0 }
  .chart .sections > li:nth-child(2n)::after { inset-inline-end: 50% }
  .sections > li:nth-child(2n + 1):nth-last-child(n + 3) { border-inline-start: var(--line) }
}

@media (width >= 70rem) {
  .sections > li { width: 25% }
  .sections:has(> :nth-child(5)) { justify-content: start }
  .chart .sections:has(> :nth-child(5)) > li:first-child::after { inset-inline-start: 0 }
  .chart .sections > li:nth-child(4n)::after { inset-inline-end: 50% }
  .sections > li:nth-child(4n + 1):nth-last-child(n + 5) { border-inline-start: var(--line) }
}

.box {
  position: relative;
  display: grid;
  grid-template-columns: minmax(0, 1fr) auto;
  gap: 0.35rem 0.5rem;
  align-items: center;
  min-width: 8rem;
  padding: 0.6rem 0.75rem;
  border: 1px solid var(--input);
  border-radius: var(--radius);
  background: var(--card);
}
.box:hover { border-color: var(--primary-text) }
.box.mine { background: var(--selected) }
.box.unfilled { border-style: dashed }
.box.unfilled:not(.mine) { background: var(--muted) }
.box.heaviest { border-color: var(--warning-mark); box-shadow: 0 0 0 2px var(--warning-mark) }
.box :global(.take) { position: relative; flex: none; margin-inline-start: auto; border: 1px solid var(--input); background: var(--card) }
.count { align-self: baseline; font-size: 0.85em; font-weight: 600; white-space: nowrap }
.unfilled .count { font-weight: 400; color: var(--muted-foreground) }
.flags { grid-column: 1 / -1; display: flex; flex-wrap: wrap; gap: 0.25rem; margin: 0 }

/* The title's link covers the whole box. */
.title { align-self: baseline; font-weight: 600; color: inherit; text-decoration: none; overflow-wrap: anywhere }
.title::after { content: ""; position: absolute; inset: 0 }

.who { grid-column: 1 / -1; flex-wrap: wrap; min-height: 2rem; display: flex; align-items: center; gap: 0.4rem; margin: 0; font-size: 0.875rem; overflow-wrap: anywhere }
.name { flex: 1 1 5.5rem }
.who :global(svg) { flex: none }
.unfilled .who { color: var(--muted-foreground) }
.offered { outline: 1px solid currentColor; outline-offset: -1px; white-space: normal }

.key { display: flex; flex-wrap: wrap; justify-content: center; gap: 0.25rem 1.5rem; max-width: none; font-size: 0.85em; color: var(--muted-foreground) }
.key i { display: inline-block; width: 1.2rem; height: 0.75rem; margin-inline-end: 0.4rem; border: 1px solid var(--input); border-radius: 3px; background: var(--card) }
.key i.unfilled { border-style: dashed; background: var(--muted) }
.key i.mine { background: var(--selected) }
