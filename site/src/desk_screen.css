ul.stack { --gap: .75rem; margin: 0; padding: 0; list-style: none }
section[id] { --gap: .75rem }
section[id] + section[id] { margin-block-start: .75rem }
.empty { padding-block: 3.5rem }
.main-and-side:has(> aside:empty) { grid-template-columns: minmax(0, 1fr) }
