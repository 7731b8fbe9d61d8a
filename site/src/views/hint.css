.hint {
  display: grid;
  grid-template-columns: auto 1fr auto;
  align-items: start;
  gap: 0.6rem;
  padding: 0.9rem 0.6rem 0.9rem 1rem;
  border-color: var(--lamp);
  background: color-mix(in srgb, var(--lamp) 12%, var(--sheet));
}

.lamp { margin-top: 0.15rem; color: light-dark(#a86c00, var(--lamp)); font-size: 1.2rem }
.advice { display: grid; justify-items: start; gap: 0.6rem }
.advice button { border: 1px solid var(--lamp); background: var(--sheet) }

.listing { display: grid; justify-items: start; gap: 0.6rem }
.orders { display: grid; gap: 3px; margin: 0; padding: 0; list-style: none }
.orders li { display: flex; gap: 3px; margin: 0 }

.orders span {
  width: 1.8rem;
  border: 1px solid var(--edge);
  border-radius: 5px;
  background: var(--sheet);
  text-align: center;
}

.orders .agreed { border-color: transparent; background: var(--lamp); color: var(--land-ink); font-weight: 700 }
