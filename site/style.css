@import "stet/look";

/* Blue-black ink on warm paper. `stet doc PAGE-PARTS.look` has the other settings, and the classes. */
@palette { color: #2c4373; gray: warm }

:root {
  --font-heading: "Iowan Old Style", "Palatino Linotype", Palatino, Georgia, "Liberation Serif", serif;
  --font-size: 15px;
  --radius: 6px;
  --background: light-dark(#faf7f1, #181613);
  --unquoted: light-dark(#e8e2d5, #35312b);
  --held: light-dark(#2c4373, #8ea9e0);
  --on-offer: light-dark(#2f9c8f, #4fbfb0);
  --asked: light-dark(#dd9a1f, #e8b04a);
}

h1 { font-size: 2.1rem; font-weight: 500; overflow-wrap: anywhere }
h2 { font: 500 1.35rem/1.25 var(--font-heading) }
input[role=combobox] { width: 100% }

.brand { display: inline-flex; align-items: center; gap: .5rem; color: var(--foreground); font: 600 1.2rem var(--font-heading); text-decoration: none }
.poem-title { font: 600 1.15rem/1.25 var(--font-heading); overflow-wrap: anywhere }
.two-lines { display: grid; gap: .1rem }
.granted { width: 100% }
td .poem-title, td cite, td .wraps { white-space: normal }
.pair { display: grid; grid-template-columns: repeat(auto-fit, minmax(11rem, 1fr)); gap: 1rem; align-items: start }
.typed { white-space: pre-wrap; overflow-wrap: anywhere }
.reference { font-family: ui-monospace, monospace; font-size: .85rem }
blockquote { margin: 0; padding: .1rem 1rem; border-inline-start: 3px solid var(--asked); color: var(--foreground) }
.unbroken { white-space: nowrap }
a.quiet { color: inherit; text-decoration: none }
a.quiet:hover { text-decoration: underline }
.inset { padding-block: 1.25rem; border-block: 1px solid var(--border) }
.short-form { max-width: 28rem }

.main-and-side { display: grid; grid-template-columns: minmax(0, 1fr) 23rem; gap: 1.25rem; align-items: start }
.main-and-side > * { --gap: 1.25rem }
.main-and-side .card { --gap: 1rem }

/* In one column, a decision comes after the details and the comments that it rests on. */
@media screen and (max-width: 60rem) {
  .main-and-side { grid-template-columns: minmax(0, 1fr) }
  .main-and-side > * { display: contents }
  .main-and-side .comes-last { order: 1 }
}

.facts { display: grid; gap: .9rem; margin: 0 }
.facts.pair { grid-template-columns: 1fr 1fr }
.facts dt { color: var(--muted-foreground); font-size: .85rem }
.facts dd { margin: 0; overflow-wrap: anywhere }
.facts .figure { font: 500 1.6rem/1.3 var(--font-heading) }

@media print {
  .screen-only, .shell > header { display: none }
  .main-and-side { display: block }
}

/* The same shades color the bars, their keys and the gauge. */
.shade-held { background: var(--held) }
.shade-new { background: var(--asked) }
.shade-on_offer { background: var(--on-offer) }
.shade-offer_again { background: repeating-linear-gradient(135deg, var(--on-offer) 0 4px, var(--asked) 4px 7px) }
.shade-repeated { background: repeating-linear-gradient(135deg, var(--held) 0 4px, var(--asked) 4px 7px) }

.sign-in { width: 100%; max-width: 24rem; margin-inline: auto }
.signed-out { visibility: hidden }
.sign-in-again { width: 26rem; border: 0; background: none; box-shadow: none }
.sign-in-again[open] { display: grid; gap: 1rem }
.sign-in-again > .row { order: -1 }
.sign-in-again::backdrop { background: var(--background) }
fieldset[name=code] { display: contents }
