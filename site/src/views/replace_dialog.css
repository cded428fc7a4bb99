.fields {
  display: grid;
  grid-template-columns: repeat(auto-fit, minmax(min(100%, 13rem), 1fr));
  gap: 1rem;
}

/* Its height is fixed, so that the fields don't move as she types. */
.matches {
  height: clamp(10rem, 100dvh - 18.5rem, 30rem);
  margin-block: 0;
}

/* A match may be only spaces, so they're kept and it has a background. */
.quotation {
  font: 0.9375rem / 1.4 var(--font-deed);
  overflow-wrap: anywhere;
  white-space: pre-wrap;
}

strong {
  background: var(--spotlight);
}
