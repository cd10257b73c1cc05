.sum { grid-template-columns: repeat(3, max-content) 1fr; column-gap: 2.75rem; align-items: end }
.sum.with-offers { grid-template-columns: repeat(4, max-content) 1fr }
.sum dd { position: relative }
.plus dd::before, .equals dd::before { position: absolute; inset-inline-start: -2rem; color: var(--muted-foreground) }
.plus dd::before { content: "+" }
.equals dd::before { content: "=" }
.share { text-align: end }

/* This is the key to the gauge's notch. */
.share dt::before { content: ""; display: inline-block; width: 3px; height: 1em; margin-inline-end: .4rem; border-radius: 2px; background: var(--foreground); vertical-align: -.15em }

@media (max-width: 36rem) {
  .sum { grid-template-columns: repeat(4, 1fr); column-gap: .9rem }
  .sum.with-offers { grid-template-columns: repeat(4, 1fr) }
  .with-offers .share { grid-column: 1 / -1; text-align: start }
  .plus dd::before, .equals dd::before { inset-inline-start: -1.4rem }
}

.gauge { position: relative; display: flex; height: .45rem; background: var(--unquoted) }
.gauge i { position: absolute; inset-block: -.4rem; width: 3px; border-radius: 2px; background: var(--foreground); translate: -50% }
.verdict { font-weight: 600 }
