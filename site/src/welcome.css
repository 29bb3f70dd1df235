.welcome {
  display: grid;
  grid-template-columns: repeat(auto-fit, minmax(min(100%, 22rem), 1fr));
  place-content: center;
  align-items: center;
  gap: 2rem 3rem;
  max-width: 64rem;
  min-height: 100dvh;
  margin-inline: auto;
  padding: 2rem 1.25rem;
}

.parade { --shield-width: 100%; display: grid; grid-template-columns: repeat(5, 1fr); gap: 0.75rem }
h1 { font-size: clamp(2.1rem, 5vw, 3rem) }
p { color: var(--muted-foreground); font-size: 1.15rem }
