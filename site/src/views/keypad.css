.keypad {
  display: flex;
  justify-content: center;
  gap: 6px;
}

.keypad button {
  flex: 0 1 3.6rem;
  min-width: 0;
  height: 3.1rem;
  padding: 0;
  font-size: 1.35rem;
  font-weight: 700;
  touch-action: manipulation;
}

.key {
  border: 1px solid #6b543059;
  border-bottom-width: 3px;
  background: var(--tint);
  color: var(--land-ink);
}

.key:hover:enabled { filter: brightness(1.05) }

.noting .key {
  border: 2px dashed var(--faint-ink);
  background: var(--sheet);
  color: var(--faint-ink);
  font-size: 1.05rem;
  font-style: italic;
}
