.welcome {
  display: grid;
  align-content: center;
  align-items: center;
  gap: 2rem 5rem;
  max-width: 68rem;
  min-height: 92dvh;
  margin-inline: auto;
  padding: 2rem 1.25rem;
}

@media (width >= 56rem) {
  .welcome { grid-template-columns: minmax(0, 1fr) 24rem }
}

h1 { font-size: clamp(2rem, 5vw, 3.4rem); line-height: 1.08 }
.wordmark { color: var(--primary-text); font-weight: 600; letter-spacing: .12em; text-transform: uppercase }
