.welcome {
  display: grid;
  grid-template-columns: repeat(auto-fit, minmax(min(22rem, 100%), 1fr));
  gap: 2.5rem 4rem;
  place-content: center;
  align-items: center;
  max-width: 66rem;
  min-height: 100dvh;
  margin-inline: auto;
  padding: 2rem 1.25rem;
}

.stack { --gap: 1.5rem }
h1 { font-size: clamp(2.4rem, 5vw, 3.6rem); font-style: italic; font-weight: 400; line-height: 1.05 }
p { color: var(--muted-foreground); font-size: 1.1rem }
