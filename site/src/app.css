.app {
  max-width: 112rem;
  margin: 0 auto;
  padding: 1rem clamp(0.6rem, 2vw, 1.5rem) 3rem;
  outline: none;
}

header { display: flex; flex-wrap: wrap; align-items: center; gap: 0.75rem }
hgroup { flex: 1 1 15rem; gap: 0 }
h1 { font-size: 1.5rem; line-height: 1.15 }
hgroup p { margin: 0; font-size: 0.85rem }

.logo {
  display: grid;
  place-items: center;
  width: 2.7rem;
  height: 2.7rem;
  border-radius: 12px;
  background: var(--primary);
  color: var(--primary-foreground);
  font-size: 1.4rem;
}

main { padding: 0 }

.overview {
  display: flex;
  flex-wrap: wrap-reverse;
  align-items: start;
  justify-content: space-between;
  gap: 0.75rem 2rem;
  margin: 0.9rem 0;
}
