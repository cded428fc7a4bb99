.editor {
  display: grid;
  grid-template-columns: minmax(0, 1fr);
  gap: 0.625rem;
}

.clause {
  flex: 1;
  min-width: 0;
  border: 1px solid var(--border);
  border-radius: var(--radius);
  background: var(--card);
}

.clause.current {
  border-color: var(--primary);
  box-shadow: 0 0 0 1px var(--primary);
}

.clause[data-kind="title"],
.clause[data-kind="heading"] {
  --passage-weight: bold;
}

.clause[data-kind="subclause"] {
  margin-left: 1.25rem;
}

.clause > header {
  display: flex;
  align-items: center;
  gap: 0.25rem;
  padding: 0.125rem 0.25rem 0.125rem 0.625rem;
}
