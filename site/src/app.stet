import ./views/preview { Preview }

view Page() {
  <main><Preview/></main>
}
