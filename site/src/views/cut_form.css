.placing { display: grid; grid-template-columns: 1fr auto; align-items: end; gap: 0.7rem }
.placing input { min-width: 0 }
.vehicle { display: flex; flex: 1; align-items: center; gap: 0.4rem }
.engine { margin-bottom: 0.3rem; padding-inline: 2.53rem 0.8rem }

.plate {
  margin-right: auto;
  padding: 0.15rem 0.5rem;
  border-radius: 3px;
  background: var(--paint);
  color: var(--lettering);
  font-weight: 600;
}
