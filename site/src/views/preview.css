.preview {
  box-sizing: border-box;
}

.sheet-frame {
  container-type: inline-size;
}

/* A4 is 49.6 by 70.1 ems of 12-point type. Everything on a sheet is in ems, so it scales as one. */
.sheet {
  position: relative;
  box-sizing: border-box;
  height: 70.1em;
  padding: 5.4em 3.8em 0;
  overflow: hidden;
  background: white;
  color: #16181d;
  font: calc(100cqw / 49.6) / 1.3 var(--font-deed);
  /* This scales any fallback font to the widths that the lines were broken for. */
  font-size-adjust: ch-width 0.5;
  font-kerning: none;
  text-rendering: geometricPrecision;
}

/* layout/rows.stet breaks lines for columns of this width. */
.pair,
.sheet > header {
  position: absolute;
  display: grid;
  grid-template-columns: 20em 20em;
  column-gap: 2em;
}

.sheet > header {
  top: 3em;
  border-bottom: 1px solid #c9ccd3;
  color: #666b76;
  font-variant-caps: all-small-caps;
  letter-spacing: 0.1em;
}

.sheet > footer {
  position: absolute;
  inset: auto 0 2.4em;
  color: #666b76;
  text-align: center;
}

/* layout/pages.stet puts this many lines on a page. */
.type-area {
  position: relative;
  height: 46lh;
}

.type-area::before {
  content: "";
  position: absolute;
  inset: 0 50%;
  border-left: 1px solid #e2e4e9;
}

.column {
  position: relative;
}

.clause-number {
  position: absolute;
  left: 0;
}

.line {
  box-sizing: border-box;
  height: 1lh;
  white-space: pre;
}

.pair[data-kind="title"] {
  font-weight: bold;
  text-align: center;
}

.pair[data-kind="heading"] {
  font-weight: bold;
}

.signing-rule {
  border-bottom: 1px solid;
}

/* A hole is as tall as the passage beside it. */
.hole {
  display: grid;
  place-content: center;
  height: 100%;
  outline: 1px dashed var(--slip);
  background: repeating-linear-gradient(135deg, transparent 0 0.4em, var(--slip-wash) 0.4em 0.8em);
  color: var(--slip);
  font-style: italic;
  font-weight: normal;
}

@media screen {
  .preview {
    height: 100%;
    padding: min(1.25rem, 2vw);
    overflow: auto;
    background: var(--desk);
  }

  .sheet-frame {
    max-width: 56rem;
    margin: 0 auto 1.25rem;
    box-shadow: 0 1px 2px #0002, 0 6px 20px #0002;
  }

  .pair {
    cursor: pointer;
    scroll-margin: 4rem;
  }

  .pair:hover,
  .pair.current {
    background: #f2f6fc;
    box-shadow: 0 0 0 0.45em #f2f6fc;
  }

  .pair.current::before {
    content: "";
    position: absolute;
    inset: -0.45em auto -0.45em -0.7em;
    border-left: 0.25em solid #1d4f91;
  }
}

@media print {
  .sheet-frame {
    width: 210mm;
    break-inside: avoid;
  }

  .sheet-frame + .sheet-frame {
    break-before: page;
  }
}
