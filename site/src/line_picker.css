/* Rows of twenty, or of ten on a phone, make a line easy to find. */
.picker { display: grid; grid-template-columns: repeat(20, minmax(0, 1fr)); gap: 3px; user-select: none }
@media (max-width: 44rem) { .picker { grid-template-columns: repeat(10, minmax(0, 1fr)) } }

button {
  display: grid;
  place-items: center;
  height: 2.15rem;
  min-width: 0;
  padding: 0;
  border-radius: 3px;
  background: var(--unquoted);
  font-size: .85rem;
  font-variant-numeric: tabular-nums;
}

button:hover:enabled { outline: 2px solid var(--asked); outline-offset: -2px }
button:disabled { opacity: .35 }
button.held { box-shadow: inset 0 -4px var(--held) }
button[aria-pressed=true] { background: var(--asked); color: #211703; font-weight: 600 }
