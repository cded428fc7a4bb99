.passage {
  display: grid;
  grid-template-columns: 2rem minmax(0, 1fr);
  border-top: 1px solid var(--border);
}

.language {
  padding: 0.7rem 0 0 0.625rem;
  color: var(--muted-foreground);
  font-size: 0.6875rem;
  font-weight: 600;
  line-height: 1;
  text-transform: uppercase;
}

.missing .language {
  color: var(--slip);
}

.passage:focus-within {
  background: color-mix(in srgb, var(--primary) 6%, transparent);
}

.layers {
  position: relative;
}

/* The two layers have to wrap at the same words. */
.underlines,
textarea {
  box-sizing: border-box;
  padding: 0.375rem 0.5rem 0.375rem 0.25rem;
  font: var(--passage-weight, normal) 1rem / 1.375rem var(--font-deed);
  font-kerning: none;
  white-space: pre-wrap;
  overflow-wrap: break-word;
}

.underlines {
  color: transparent;
}

/* This gives an empty last line its height. */
.underlines::after {
  content: "\200b";
}

textarea {
  position: absolute;
  inset: 0;
  width: 100%;
  height: 100%;
  min-height: 0;
  max-height: none;
  border: 0;
  border-radius: 0;
  outline: 0;
  overflow: hidden;
  background: none;
  box-shadow: none;
  resize: none;
  scroll-margin: 6rem;
}
