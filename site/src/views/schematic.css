.schematic { position: relative; flex: 1; min-height: 0; background: var(--land) }

#schematic {
  position: absolute;
  inset: 0;
  width: 100%;
  height: 100%;
  user-select: none;
  outline-offset: -3px;
  touch-action: none;
}

.over-thing { cursor: pointer }

.cartouche { position: absolute; inset: 1.1rem 1.3rem auto; pointer-events: none }
.cartouche h2 { font: italic 600 1.7rem Georgia, "Liberation Serif", serif }
.cartouche p { color: var(--muted-foreground) }
