.matrix-screen {
  display: grid;
  grid-template: minmax(0, 1fr) / minmax(0, 1fr) clamp(22.5rem, 27vw, 28rem);
  height: 100%;
}

/* The panel rises over the grids here, so there's room below to scroll them clear of it. */
@media screen and (width < 56rem) {
  .matrix-screen { grid-template: 68rem / minmax(0, 1fr); height: auto; }
  .matrix-screen:has(> :global(.is-open)) { grid-template-rows: 68rem 50dvh; }
}
