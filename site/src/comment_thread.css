.private { border-style: dashed; border-color: var(--input); background: transparent }
.notice { display: flex; align-items: center; gap: .4rem; margin-block-start: .25rem }
ol { margin: 0; padding: 0; list-style: none }
ol:empty { display: none }
.comment { display: grid; grid-template-columns: auto minmax(0, 1fr); gap: .75rem }
.comment p { margin: 0 }
