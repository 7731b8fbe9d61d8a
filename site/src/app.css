.page {
  max-width: 74rem;
  margin: 0 auto;
  padding: 1.1rem 1.5rem 2rem;
}

header {
  display: flex;
  flex-wrap: wrap;
  align-items: center;
  justify-content: space-between;
  gap: 0.6rem 1.5rem;
}

h1 { margin: 0; font-size: clamp(1.5rem, 4vw, 2rem); letter-spacing: -0.01em }
hgroup p { margin: 0; color: var(--faint-ink) }

.alert { margin-top: 0.8rem }

main {
  display: grid;
  grid-template-columns: minmax(0, 1fr) 25rem;
  align-items: start;
  gap: 1rem 2rem;
}

aside { display: grid; gap: 1rem; padding-top: 1.2rem }
.play { display: grid; justify-items: stretch; gap: 0.6rem }

/* The map and its buttons fit the window's height, so that nobody has to scroll while playing. */
.stage {
  container-type: inline-size;
  width: min(100%, max(22rem, 100dvh - 14rem));
  margin-inline: auto;
}

@media (width < 56rem) {
  .page { padding: 0.8rem 0.6rem 2rem }
  main { grid-template-columns: minmax(0, 1fr) }
}
