.summary { display: flex; gap: 0.5rem 1.5rem; margin: 0 }
.summary > div { display: flex; flex-direction: column-reverse; justify-content: start }
dt { font-size: 0.75rem; font-weight: 400; color: var(--muted-foreground) }

dd {
  margin: 0;
  font-size: 1.35rem;
  font-weight: 650;
  line-height: 1.2;
  font-variant-numeric: tabular-nums;
}

@media (max-width: 44rem) {
  .summary { display: grid; grid-template-columns: auto auto; column-gap: 1rem }
}
