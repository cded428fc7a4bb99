@import "stet/look";

@palette { color: #1d4f91; gray: warm }

:root {
  --font-size: 14px;
  --font-deed: "Times New Roman", "Liberation Serif", Tinos, Times, serif;
  --desk: light-dark(#e7e4de, #121212);
  --slip: light-dark(#b9231c, #ff9088);
  --slip-wash: light-dark(#fdeceb, #47211f);
  --agreed: light-dark(#23794c, #6fcf9b);
  --spotlight: light-dark(#ffe28a, #6b5410);
}

@page {
  size: A4;
  margin: 0;
}

/* Only the sheets are printed, so the boxes around them give up their layout. */
@media print {
  .app :not(:has(.preview), .preview, .preview *) {
    display: none !important;
  }

  :has(.preview) {
    display: block !important;
    width: auto !important;
    height: auto !important;
    padding: 0 !important;
    overflow: visible !important;
    contain: none !important;
    container-type: normal !important;
  }
}

.hint {
  margin: 0;
  font-size: 0.8125rem;
}

.citations {
  max-height: 13rem !important;
}

.citations [aria-selected="true"] {
  background: color-mix(in srgb, var(--primary) 25%, transparent);
}

/* A dialog that can outgrow the window. It scrolls under its footer, which stays in view. */
.long-dialog {
  width: min(60rem, 100vw - 1rem);
  max-width: none;
  padding-bottom: 0;
  scroll-padding-bottom: 4.5rem;
}

.long-dialog footer {
  position: sticky;
  bottom: 0;
  z-index: 3;
  align-items: center;
  margin: 0;
  padding-block: 0.75rem;
  border-top: 1px solid var(--border);
  background: var(--popover);
}

.long-dialog footer [role="status"] {
  margin: 0 auto 0 0;
}

/* In their usual corner, the toasts would cover those buttons. */
.app:has(.long-dialog) .toasts {
  --toasts-inset: 1rem 1rem auto auto;
}

tbody td {
  padding-block: 0.5rem;
  vertical-align: top;
}

/* A mark is something that was read and checked. None of them shows on paper. */
mark {
  padding: 0;
  border-radius: 0;
  background: none;
  color: inherit;
}

@media screen {
  mark {
    text-decoration: underline 1px var(--agreed);
    text-decoration-skip-ink: none;
    text-underline-offset: 0.18em;
  }

  mark[data-topic="term"] {
    text-decoration-style: dotted;
  }

  mark.warned {
    background: var(--slip-wash);
    text-decoration: underline wavy 1px var(--slip);
  }

  mark.spotlit {
    background: var(--spotlight);
  }
}
