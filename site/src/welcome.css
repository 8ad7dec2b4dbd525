.welcome {
  display: grid;
  grid-template-columns: repeat(auto-fit, minmax(min(100%, 20rem), 1fr));
  align-content: center;
  align-items: center;
  gap: 2rem 3rem;
  width: 100%;
  max-width: 56rem;
  min-height: 80dvh;
  margin-inline: auto;
}

h1 { font-size: clamp(1.9rem, 5vw, 2.75rem); line-height: 1.1 }
p { color: var(--muted-foreground); font-size: 1.1rem }
.glasses { display: grid; grid-template-columns: repeat(3, 4.5rem); gap: .5rem }
