.toolbar {
  display: flex;
  justify-content: center;
  gap: 2px;
}

button[aria-pressed="true"] { background: var(--ink); color: var(--paper) }

@media (width < 40rem) {
  button {
    flex: 1 1 auto;
    flex-direction: column;
    gap: 0.15rem;
    height: auto;
    padding: 0.4rem 0;
    font-size: 0.8rem;
  }
}
