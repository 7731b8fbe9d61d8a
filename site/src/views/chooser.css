.chooser { width: min(30rem, 100vw - 1.5rem) }
.segmented { display: flex; width: 100% }
.segmented button { flex: 1; padding-inline: 0 }
fieldset { display: grid; gap: 0.4rem; margin: 0; padding: 0; border: 0 }
small { display: block; color: var(--faint-ink); font-weight: 400 }

.grade {
  display: flex;
  align-items: center;
  gap: 0.75rem;
  padding: 0.55rem 0.8rem;
  border: 1px solid var(--edge);
  border-radius: var(--radius);
  cursor: pointer;
}

.grade:has(:checked) { border-color: var(--rope); background: color-mix(in srgb, var(--rope) 9%, transparent) }

h3 { margin: 1rem 0 0.3rem; padding-top: 1rem; border-top: 1px solid var(--edge) }
.logbook { max-height: 13rem; margin: 0; padding: 0; overflow-y: auto; list-style: none }

.logbook button {
  display: flex;
  flex-wrap: wrap;
  gap: 0 0.5rem;
  align-items: center;
  justify-content: space-between;
  width: 100%;
  padding: 0.4rem 0.5rem;
  border-radius: 8px;
  outline-offset: -2px;
  text-align: start;
}

.logbook button:hover { background: var(--paper) }
.progress { display: flex; align-items: center; gap: 0.3rem; color: var(--faint-ink) }
.done { color: var(--good) }
