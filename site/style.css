@import "stet/look";

/* The build works out the page's colors from this one. */
@palette { color: #0b6fa4 }

:root {
  --mineral: light-dark(#b4530a, #f5a35c);
  --water: color-mix(in oklab, var(--primary) 16%, var(--background));
  --tint: color-mix(in oklab, var(--primary) 6%, var(--background));
}

/* A name can be long and have no spaces, and mustn't push anything off the screen or the paper. */
h1, h2, p, li, td.named, .multi-select { overflow-wrap: anywhere }
td.named { min-width: 6rem; white-space: normal }
.own-name { max-width: 14rem; overflow: hidden; text-overflow: ellipsis; white-space: nowrap }

/* A warning stays until it's dismissed, and may name a whole panel. It keeps clear of a phone's nav. */
.toasts:has([data-kind=warning]) { --toasts-inset: auto 1rem 4.5rem auto }
.toast[data-kind=warning] { align-items: start; max-height: 35dvh; overflow-y: auto; overflow-wrap: anywhere }

.plain-screen { padding: 2rem 1rem }
.short-form { max-width: 28rem }

.sign-in { width: 100%; max-width: 24rem; margin-inline: auto }
.signed-out { visibility: hidden }
.sign-in-again { width: 26rem; border: 0; background: none; box-shadow: none }
.sign-in-again[open] { display: grid; gap: 1rem }
.sign-in-again > .row { order: -1 }
.sign-in-again::backdrop { background: var(--background) }
fieldset[name=code] { display: contents }

@media print {
  .screen-only { display: none }
  :is(.trays, .scorecards) :is(th, td) { padding-inline: .2rem }
}
