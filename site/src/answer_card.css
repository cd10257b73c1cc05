.letter { padding: clamp(1.25rem, 4vw, 2.5rem); border-block-start: 5px double var(--held); border-radius: 0 }
.letter h2 { font-size: 1rem; letter-spacing: .14em; text-transform: uppercase }
.terms { font: 1.55rem/1.4 var(--font-heading); overflow-wrap: anywhere }
.letter dl { padding-block-start: 1rem; border-block-start: 1px solid var(--border) }
.today, .recorded { margin: 0; padding-inline: clamp(1.25rem, 4vw, 2.5rem); overflow-wrap: anywhere }
