.boxes,
.findings {
  display: grid;
  grid-template-columns: repeat(auto-fit, minmax(min(100%, 13rem), 1fr));
  gap: 1rem;
}

.findings:not(:has(section)) {
  display: none;
}

textarea {
  height: 12rem;
  field-sizing: fixed;
  font: 0.9375rem / 1.4 var(--font-deed);
}

select {
  min-width: 0;
}

h3 {
  margin: 0 0 0.25rem;
  font-size: 0.8125rem;
}

ul {
  max-height: 9.5rem;
  margin: 0;
  padding: 0;
  overflow-y: auto;
  overflow-wrap: anywhere;
  font-size: 0.8125rem;
  list-style: none;
}

li + li {
  margin-top: 0.25rem;
}

q,
.cited {
  font: 0.9375rem / 1.4 var(--font-deed);
}

/* In a low window, this leaves room for the findings, which she should see before she accepts. */
@media (max-height: 760px) {
  textarea {
    height: 6rem;
  }

  ul {
    max-height: 5.25rem;
  }
}
