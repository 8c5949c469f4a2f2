.request { display: grid; grid-template-columns: 1fr 1fr; gap: 0.7rem }
.request > *, select { min-width: 0 }
.choice, .whole-row { grid-column: 1 / -1 }

.choice {
  display: flex;
  flex-wrap: wrap;
  align-items: center;
  justify-content: space-between;
  gap: 0.3rem;
  font-weight: 500;
}

.no-route {
  display: grid;
  gap: 0.5rem;
  padding: 0.9rem;
  border: 1px solid var(--border);
  border-top: 5px solid var(--stop);
  border-radius: var(--radius);
}

.no-route > * { margin: 0 }
.no-route h2 { font-size: 1.2rem }
.no-route h3 { margin-top: 0.4rem; font-size: 0.95rem }

@media print {
  .request, .done { display: none }
}
