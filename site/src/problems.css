section { --gap: 0.5rem; align-content: start; font-size: 0.85rem; overflow-wrap: anywhere }
ul { max-height: 18rem; margin: 0 -0.4rem; padding: 0; overflow-y: auto; list-style: none }
li, p { margin: 0 }

li button {
  display: flex;
  align-items: center;
  justify-content: space-between;
  gap: 0.5rem;
  width: 100%;
  padding: 0.3rem 0.4rem;
  border-radius: 6px;
  text-align: start;
}

li button:hover { background: var(--secondary) }
