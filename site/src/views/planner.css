.request { display: grid; grid-template-columns: 1fr 1fr; gap: 0.7rem }
.request > *, select { min-width: 0 }

.arrival {
  display: flex;
  grid-column: 1 / -1;
  flex-wrap: wrap;
  align-items: center;
  justify-content: space-between;
  gap: 0.3rem;
  font-weight: 500;
}
