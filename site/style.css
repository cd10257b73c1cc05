@import "stet/look";

/* Blue-black ink on warm paper. `stet doc PAGE-PARTS.look` has the other settings, and the classes. */
@palette { color: #2c4373; gray: warm }

:root {
  --font-heading: "Iowan Old Style", "Palatino Linotype", Palatino, Georgia, "Liberation Serif", serif;
  --font-size: 15px;
  --radius: 6px;
  --background: light-dark(#faf7f1, #181613);
}

h1 { font-size: 2.1rem; font-weight: 500; overflow-wrap: anywhere }
h2 { font-size: 1.35rem; font-weight: 500 }
main.flow:not(.narrow) { max-width: 72rem }

.brand { display: inline-flex; align-items: center; gap: .5rem; color: var(--foreground); font: 600 1.2rem var(--font-heading); text-decoration: none }
.brand svg { color: var(--warning-mark) }
.poem-title { font: 600 1.15rem/1.25 var(--font-heading); overflow-wrap: anywhere }
.two-lines { display: grid; gap: .1rem }
.pair { display: grid; grid-template-columns: 1fr 1fr; gap: 1rem; align-items: start }
.short-form { max-width: 28rem }

.sign-in { width: 100%; max-width: 24rem; margin-inline: auto }
.signed-out { visibility: hidden }
.sign-in-again { width: 26rem; border: 0; background: none; box-shadow: none }
.sign-in-again[open] { display: grid; gap: 1rem }
.sign-in-again > .row { order: -1 }
.sign-in-again::backdrop { background: var(--background) }
fieldset[name=code] { display: contents }
