.warnings {
  display: grid;
  grid-template-columns: minmax(0, 1fr);
  gap: 0.625rem;
}

h2 {
  margin: 0.125rem 0;
  font-size: 1rem;
}

.warning-card {
  overflow: hidden;
  border: 1px solid var(--border);
  border-radius: var(--radius);
  background: var(--card);
  overflow-wrap: anywhere;
  scroll-margin: 1rem;
}

#spotlit-warning {
  border-color: var(--slip);
  box-shadow: 0 0 0 3px var(--spotlight);
}

header {
  padding: 0.4rem 0.625rem;
}

h3 {
  margin: 0;
  color: var(--slip);
  font-size: 0.875rem;
}

small,
abbr,
.legend {
  color: var(--muted-foreground);
  font-size: 0.75rem;
}

.passage-link {
  display: grid;
  grid-template-columns: 1.5rem minmax(0, 1fr);
  gap: 0;
  align-items: baseline;
  width: 100%;
  padding: 0.375rem 0.625rem;
  border-top: 1px solid var(--border);
  border-radius: 0;
  outline-offset: -2px;
  text-align: start;
}

.passage-link:hover {
  background: var(--muted);
}

.passage-link small {
  grid-column: 2;
}

abbr {
  font-size: 0.6875rem;
  font-weight: 600;
  text-decoration: none;
  text-transform: uppercase;
}

q,
em {
  font: 0.9375rem / 1.35 var(--font-deed);
  quotes: none;
}

em {
  color: var(--primary-text);
  font-style: italic;
}

.suggestion {
  width: calc(100% - 1rem);
  height: auto;
  margin: 0.125rem 0.5rem 0.5rem;
  padding: 0.25rem;
  color: var(--primary-text);
  font-size: 0.8125rem;
  white-space: normal;
}

.all-clear {
  display: grid;
  justify-items: center;
  gap: 0.5rem;
  padding: 1.5rem 1rem;
  border-radius: var(--radius);
  background: color-mix(in srgb, var(--agreed) 10%, transparent);
  text-align: center;
}

.all-clear :global(svg) {
  width: 2.5rem;
  height: 2.5rem;
  color: var(--agreed);
}

.legend {
  margin: 0;
  padding: 0.25rem;
  line-height: 1.8;
  list-style: none;
}
