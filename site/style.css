@import "stet/look";

/* The blue is calm, so that amber and red are left for what needs attention. */
@palette { color: #1d4f91; gray: cool }

/* The frame */
.in-charge {
  display: flex;
  align-items: center;
  gap: 0.35rem;
  margin-inline-end: 0.5rem;
  padding: 0.25rem 0.75rem;
  border-radius: 1rem;
  background: var(--selected);
  color: var(--primary-text);
  text-decoration: none;
}
@media (width < 70rem) { .in-charge { display: none } }
.offer-banner { display: flex; flex-wrap: wrap; justify-content: center; gap: 0 0.75rem; margin: 0; padding: 0.6rem 1rem; background: var(--primary); color: var(--primary-foreground) }
.offer-banner a { color: inherit; font-weight: 600; text-decoration: underline }
.account-button { padding: 0; border-radius: 50% }
.segmented { flex-wrap: wrap }
main.reading { max-width: 56rem; margin-inline: auto; width: 100% }
.with-sidebar { display: grid; grid-template-columns: minmax(0, 1fr); gap: 1.25rem; align-items: start }
@media (width >= 56rem) { .with-sidebar { grid-template-columns: minmax(0, 1fr) 23rem } }
.opening { width: 100%; max-width: 30rem; margin: 8vh auto 0 }
.opening > svg { width: 2.5rem; height: 2.5rem; color: var(--primary-text) }

/* A link that's also a title. */
a.quiet { font-weight: 600; color: inherit; text-decoration: none; overflow-wrap: anywhere }
a.quiet:hover { text-decoration: underline }

/* Text that someone typed keeps its lines. */
.written { white-space: pre-wrap; overflow-wrap: anywhere }

/* One color marks whoever is carrying the most, wherever they're shown. */
.badge.most { background: var(--warning); color: var(--background) }

/* Forms */
dialog :is(h2, button.danger) { max-width: 100%; white-space: normal; overflow-wrap: anywhere }
dialog.roomy { width: min(34rem, 100% - 1rem) }
dialog.roomy [role=combobox] { width: 100% }
textarea[name=note] { min-height: 8rem }
.alert button { border: 1px solid var(--input); background: var(--card) }
.pair { display: grid; grid-template-columns: repeat(auto-fit, minmax(12rem, 1fr)); gap: 1rem }

/* Signing in */

.sign-in { width: 100%; max-width: 24rem; margin: 8vh auto 0 }
.signed-out { visibility: hidden }
.sign-in-again { width: 26rem; border: 0; background: none; box-shadow: none }
.sign-in-again[open] { display: grid; gap: 1rem }
.sign-in-again > .row { order: -1 }
.sign-in-again::backdrop { background: var(--background) }

/* On a phone's card, an address has a line to itself. */
td.email { flex-basis: 100% }
