.offer { border-block-start: 4px solid var(--on-offer) }
.offer-terms { font: 1.25rem/1.4 var(--font-heading); overflow-wrap: anywhere }
.offer p { margin-block: 0 }
