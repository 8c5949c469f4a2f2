.play { min-width: 6rem }
input { flex: 1; min-width: 4rem }
.readout { min-width: 13rem; font-variant-numeric: tabular-nums }

@media (width < 50rem) {
  .readout { flex-basis: 100% }
}
