.verdict {
  display: grid;
  grid-template-columns: 1.375rem auto;
  color: var(--slip);
  font-size: 0.8125rem;
}

.verdict.agrees {
  color: inherit;
}

.agrees > span {
  color: var(--agreed);
}

.verdict small {
  grid-column: 2;
}

.spelling {
  font: 0.9375rem / 1.3 var(--font-deed);
  text-align: start;
  white-space: normal;
}

.spelling:hover {
  text-decoration: underline;
}

em {
  color: var(--slip);
}
