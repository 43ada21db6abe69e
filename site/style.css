@import "stet/look";

/* The blue is calm, so that amber and red are left for what needs attention. */
@palette { color: #1d4f91; gray: cool }

/* The frame */
.in-charge { display: grid; margin: 0; line-height: 1.2; text-align: end; font-weight: 600 }
.in-charge small { font-weight: 400; color: var(--muted-foreground) }
.offer-banner { display: flex; flex-wrap: wrap; justify-content: center; gap: 0 0.75rem; margin: 0; padding: 0.6rem 1rem; background: var(--primary); color: var(--primary-foreground) }
.offer-banner a { color: inherit; font-weight: 600; text-decoration: underline }
.account-button { padding: 0; border-radius: 50% }
main.reading { max-width: 56rem; margin-inline: auto; width: 100% }
.with-sidebar { display: grid; grid-template-columns: minmax(0, 1fr); gap: 1.25rem; align-items: start }
@media (width >= 56rem) { .with-sidebar { grid-template-columns: minmax(0, 1fr) 23rem } }
.opening { width: 100%; max-width: 30rem; margin: 8vh auto 0 }
.opening > svg { width: 2.5rem; height: 2.5rem; color: var(--primary-text) }

/* A link that's also a title. */
a.quiet { font-weight: 600; color: inherit; text-decoration: none; overflow-wrap: anywhere }
a.quiet:hover { text-decoration: underline }

/* Text that someone typed keeps its lines. */
.written { white-space: pre-wrap; overflow-wrap: anywhere }

/* Forms */
dialog.roomy { width: min(34rem, 100% - 1rem) }
.pair { display: grid; grid-template-columns: repeat(auto-fit, minmax(12rem, 1fr)); gap: 1rem }

/* Signing in */

.sign-in { width: 100%; max-width: 24rem; margin: 8vh auto 0 }
.signed-out { visibility: hidden }
.sign-in-again { width: 26rem; border: 0; background: none; box-shadow: none }
.sign-in-again[open] { display: grid; gap: 1rem }
.sign-in-again > .row { order: -1 }
.sign-in-again::backdrop { background: var(--background) }
fieldset[name=code] { display: contents }
