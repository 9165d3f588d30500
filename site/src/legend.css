.legend {
  display: flex;
  flex-wrap: wrap;
  gap: 0.25rem 1rem;
  margin: 0;
  padding: 0;
  font-size: 0.78rem;
  color: var(--muted-foreground);
}

li { display: flex; align-items: center; gap: 0.35rem; margin: 0 }

.swatch {
  width: 0.9rem;
  height: 0.9rem;
  border: 2px solid var(--solid);
  border-radius: 4px;
  background: var(--stripes, none), var(--fill);
}

.shade-recorded { border-width: 0 2px 2px 0; border-radius: 0; --solid: var(--foreground); --fill: var(--secondary) }
