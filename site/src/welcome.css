.welcome {
  display: grid;
  grid-template-columns: minmax(0, 36rem) minmax(0, 24rem);
  gap: 2rem 4rem;
  place-content: center;
  align-items: center;
  min-height: 100dvh;
  padding: 1.5rem;
}

h1 { font-size: clamp(2rem, 4vw, 3rem); line-height: 1.1 }
p { color: var(--muted-foreground); font-size: 1.125rem }

@media (width < 52rem) {
  .welcome { grid-template-columns: minmax(0, 24rem) }
}
