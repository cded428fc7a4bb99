.bar {
  display: flex;
  align-items: center;
  gap: 0.25rem;
  min-height: 3.25rem;
  padding: 0 1rem;
  border-bottom: 1px solid var(--border);
}

h1 {
  display: flex;
  align-items: center;
  gap: 0.5rem;
  margin: 0 auto 0 0;
  color: var(--primary-text);
  font: bold 1.25rem / 1 var(--font-deed);
}

@media screen {
  .app {
    display: grid;
    grid-template: auto auto minmax(0, 1fr) / minmax(0, 1fr);
    height: 100dvh;
  }
}

@media (max-width: 640px) {
  .bar {
    gap: 0;
    padding: 0 0.5rem;
  }

  h1 {
    font-size: 0.9375rem;
  }

  h1 :global(svg) {
    display: none;
  }
}
