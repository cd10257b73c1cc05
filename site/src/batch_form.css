.tick-bar { --gap: .5rem }

/* It's above the card's link, and is a larger target than its box. */
.tick-box { position: relative; z-index: 2; display: flex; flex: none; margin: -.75rem; padding: .75rem; cursor: pointer }
