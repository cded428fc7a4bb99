.editor {
  display: grid;
  grid-template-columns: minmax(0, 1fr);
  gap: 0.625rem;
}

/* Each clause is a card already, so the sortable list's rows needn't be. */
.editor :global(ul[aria-label="Clauses"] > li) {
  align-items: start;
  gap: 0;
  margin-left: -0.625rem;
  padding: 0;
  border: 0;
  background: none;
}

.welcome {
  padding: 0.5rem 0.75rem;
  border-radius: var(--radius);
  background: color-mix(in srgb, var(--primary) 12%, transparent);
}

.clause {
  scroll-margin: 1.5rem;
  flex: 1;
  min-width: 0;
  border: 1px solid var(--border);
  border-radius: var(--radius);
  background: var(--card);
}

.clause.current {
  border-color: var(--primary);
  box-shadow: 0 0 0 1px var(--primary);
}

.clause[data-kind="title"],
.clause[data-kind="heading"] {
  --passage-weight: bold;
}

.clause[data-kind="subclause"] {
  margin-left: 1.25rem;
}

.clause > header {
  display: flex;
  align-items: center;
  gap: 0.25rem;
  padding: 0.125rem 0.25rem 0.125rem 0.625rem;
}

/* A clause's controls stay quiet, so that its words stand out. */
select,
input {
  width: auto;
  height: 1.75rem;
  min-height: 0;
  padding-block: 0;
  padding-left: 0.25rem;
  border-color: transparent;
  background-color: transparent;
  box-shadow: none;
  color: var(--muted-foreground);
  font-size: 0.75rem;
  field-sizing: content;
}

select {
  margin-right: auto;
}

input {
  min-width: 2.5rem;
  max-width: 6rem;
  padding-inline: 0;
}

input::placeholder {
  font-style: italic;
}

input:not(:placeholder-shown) {
  color: var(--primary-text);
  font-weight: 600;
}

.label {
  display: flex;
  align-items: center;
  color: var(--muted-foreground);
  font-size: 0.75rem;
}

.clause > header button {
  color: var(--muted-foreground);
}
