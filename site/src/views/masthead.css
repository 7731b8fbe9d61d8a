header {
  display: flex;
  flex-wrap: wrap;
  align-items: center;
  justify-content: space-between;
  gap: 0.5rem 1.5rem;
}

h1 { margin: 0; font-size: clamp(1.45rem, 4vw, 2rem); letter-spacing: -0.01em }
p { margin: 0 }
hgroup p, small { color: var(--faint-ink) }

.controls { display: flex; flex: 0 1 25rem; align-items: center; gap: 0.2rem }
.range { display: grid; flex: 1; line-height: 1.25 }
.range b { font-family: var(--font-heading); font-size: 1.1rem; font-style: italic }

@media (width < 56rem) {
  header { padding-inline: 0.3rem }
  .controls { flex-grow: 1 }
}
