.schematic { position: relative; flex: 1; min-height: 0; background: var(--land) }

#schematic {
  position: absolute;
  inset: 0;
  width: 100%;
  height: 100%;
  user-select: none;
  touch-action: none;
}

.over-thing { cursor: pointer }
