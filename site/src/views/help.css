dl {
  display: grid;
  grid-template-columns: auto 1fr;
  gap: 0.25rem 1rem;
  align-items: baseline;
  margin: 0;
  padding: 0.75rem;
  border-radius: var(--radius);
  background: var(--muted);
}

dd {
  margin: 0;
  font: 0.9375rem / 1.4 var(--font-deed);
}

h2 {
  outline: none;
}
