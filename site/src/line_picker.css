.picker { display: grid; grid-template-columns: repeat(auto-fill, minmax(2.15rem, 1fr)); gap: 3px; user-select: none }

button {
  display: grid;
  place-items: center;
  height: 2.15rem;
  padding: 0;
  border-radius: 3px;
  background: var(--unquoted);
  font-size: .85rem;
  font-variant-numeric: tabular-nums;
}

button:hover:enabled { outline: 2px solid var(--asked); outline-offset: -2px }
button:disabled { opacity: .35 }
button.held { box-shadow: inset 0 -4px var(--held) }
button[aria-pressed=true] { background: var(--asked); color: #211703; font-weight: 600 }
