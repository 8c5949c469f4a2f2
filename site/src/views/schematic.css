.schematic {
  position: relative;
  display: grid;
  flex: 1;
  grid-template: auto minmax(0, 1fr) / minmax(0, 1fr);
  min-height: 0;
  background: var(--land);
}

#schematic {
  width: 100%;
  height: 100%;
  outline: none;
  user-select: none;
  touch-action: none;
}

#schematic:focus-visible { outline: 2px solid var(--mark); outline-offset: -2px }
.over-thing { cursor: pointer }

.cartouche {
  display: flex;
  flex-wrap: wrap;
  align-items: baseline;
  gap: 0 1.2rem;
  padding: 0.9rem 1.2rem 0.4rem;
}

.cartouche h2 { margin: 0; font: italic 600 1.7rem Georgia, serif }
.cartouche p { margin: 0; color: var(--muted-foreground) }

@media print, (width < 50rem) {
  #schematic { height: min(75vw, 27rem) }
  .cartouche h2 { font-size: 1.3rem }
}

@media print {
  .cartouche, .schematic :global(button) { display: none }
}
