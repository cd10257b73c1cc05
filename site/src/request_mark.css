.request-mark { margin: 0 }

/* On a card, it's above the card's own link. */
a { position: relative; z-index: 2 }
