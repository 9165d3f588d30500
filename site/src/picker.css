.picker {
  display: grid;
  grid-template-columns: minmax(0, 1fr) auto;
  align-items: center;
  gap: 0.25rem 0.5rem;
  padding: 0.4rem 0.6rem 0.6rem;
  border-radius: 10px;
  background: var(--selected);
}

.scope { font-size: 0.85rem; overflow-wrap: anywhere }
.lengths { display: flex; justify-content: end }

.purpose {
  padding: 0.5rem 0.5rem 0.15rem;
  font-size: 0.72rem;
  font-weight: 600;
  color: var(--primary-text);
}

.option { display: flex; flex: 1; align-items: baseline; justify-content: space-between; gap: 1rem }
