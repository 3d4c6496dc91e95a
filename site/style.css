@import "stet/look";

/* The build works out the page's colors from this one. `stet doc PAGE-PARTS.look` has the other settings, and the classes. */
@palette { color: #4f46e5; gray: cool }

.sign-in { width: 100%; max-width: 24rem; margin-inline: auto }
.signed-out { visibility: hidden }
.sign-in-again { width: 26rem; border: 0; background: none; box-shadow: none }
.sign-in-again[open] { display: grid; gap: 1rem }
.sign-in-again > .row { order: -1 }
.sign-in-again::backdrop { background: var(--background) }
fieldset[name=code] { display: contents }

/* Two fields are side by side, unless that would cut a time off. */
.field-pair { display: grid; grid-template-columns: repeat(auto-fill, minmax(max(7.75em, 40%), 1fr)); align-items: start; gap: 1rem }
footer > .apart { margin-inline-end: auto }

/* These may quote a title or a name that's one long word. */
.alert, [role=alert], .floating-panel, .dates small, .company { overflow-wrap: anywhere }

/* Each task keeps one of these colors on every screen. */
.color-1 { --tint: var(--tint-1); --ink: var(--ink-1) }
.color-2 { --tint: var(--tint-2); --ink: var(--ink-2) }
.color-3 { --tint: var(--tint-3); --ink: var(--ink-3) }
.color-4 { --tint: var(--tint-4); --ink: var(--ink-4) }
.color-5 { --tint: var(--tint-5); --ink: var(--ink-5) }
.color-6 { --tint: var(--tint-6); --ink: var(--ink-6) }

/* A series can have hundreds of dates, which mustn't push its buttons out of reach. */
.dates { max-height: min(20rem, 40dvh); overflow-y: auto }
.dates small { white-space: normal }

/* A time range isn't broken, so what's beside it goes underneath when there's no room for both. */
.dates li { flex-wrap: wrap; row-gap: 0.25rem }
.dates li > div { flex: 1 1 0; min-width: min-content }

@media (max-width: 30rem) {
  .dates li:has(> button) > div { flex-basis: 100% }
  .dates li > button { margin-inline-start: auto }
}

/* A form's buttons stay in view as it scrolls. So does the cost, so that it's never forced unseen.
   The offsets cover the dialog's padding, where the form would show through. */
.pinned { position: sticky; bottom: -1.5rem; flex-wrap: wrap; margin-bottom: -1.5rem; padding-bottom: 1.5rem; background: var(--popover); box-shadow: 0.25rem 0 var(--popover), -0.25rem 0 var(--popover) }
.pinned > :not(button) { flex: 0 0 100%; max-height: 30dvh; margin-bottom: 0.5rem; overflow-y: auto }
.pinned ~ .form-error { position: relative }
dialog:has(.pinned) { scroll-padding-bottom: calc(30dvh + 7rem) }
