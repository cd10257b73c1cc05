.request-card { position: relative; display: grid; grid-template-columns: minmax(0, 1fr); gap: .55rem }
.request-card:hover { border-color: var(--input) }
.yours { border-inline-start: 4px solid var(--asked) }
.yours:hover { border-inline-start-color: var(--asked) }
.row:first-child { flex-wrap: nowrap; align-items: start }
.asks { margin: 0; overflow-wrap: anywhere }
.muted { font-size: .9rem }
.figures b { color: var(--foreground) }
.comments { display: inline-flex; align-items: center; gap: .3rem; margin-inline-end: .5rem }

/* The whole card is the link. */
a::after { content: ""; position: absolute; inset: 0; z-index: 1 }
