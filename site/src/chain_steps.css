.steps {
  display: grid;
  gap: 0.35rem;
  margin: 0;
  padding: 0.2rem 0;
  counter-reset: step;
  font-size: 0.85rem;
  white-space: normal;
  text-align: start;
}

li { display: flex; gap: 0.5rem; margin: 0; counter-increment: step }

li::before {
  content: counter(step);
  flex: none;
  width: 1.2rem;
  height: 1.2rem;
  border-radius: 50%;
  background: var(--chain);
  color: var(--card);
  font: 700 0.7rem / 1.2rem var(--font-sans);
  text-align: center;
}
