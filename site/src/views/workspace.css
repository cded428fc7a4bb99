.tabbed {
  display: grid;
  grid-template: auto minmax(0, 1fr) / minmax(0, 1fr);
  height: 100%;
}

.tabbed > :global([role="tablist"]) {
  margin: 0;
  padding-inline: 0.75rem;
}

.panel {
  position: relative;
  box-sizing: border-box;
  height: 100%;
  margin: 0;
  padding: 0.75rem;
  overflow: auto;
}

.panel:has(:global(.preview)) {
  padding: 0;
}

@media screen {
  .paper-only {
    display: none;
  }
}
