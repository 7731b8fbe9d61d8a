.toolbar {
  display: flex;
  justify-content: center;
  gap: 2px;
}

button[aria-pressed="true"] { background: var(--ink); color: var(--paper) }

/* The tools' column is narrow on a phone, and where the cards first fit beside it. */
@media (width < 40rem), (56rem <= width < 68rem), (height < 30rem) {
  button {
    flex: 1 1 auto;
    flex-direction: column;
    gap: 0.15rem;
    height: auto;
    padding: 0.4rem 0;
    font-size: 0.8rem;
  }
}
