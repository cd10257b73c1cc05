.holding { display: grid; grid-template-columns: minmax(0, 1fr); gap: .4rem; padding-block: .9rem }
.holding small { color: var(--muted-foreground) }
.holding .row { display: flex; font-size: .9rem }
