.spot { display: grid; grid-template-columns: 1fr 1fr; gap: 0.7rem }
.spot input { min-width: 0 }
