.way { --profile-text: 20px; width: 100%; overflow: hidden; border-radius: 8px }

.steps { display: flex; align-items: center; gap: 0.2rem; width: 100% }
.steps button { flex: none; border: 1px solid var(--lamp); background: var(--sheet) }
.position { min-width: 3.4em; font-size: 0.9rem; text-align: center; white-space: nowrap }
.follow { margin-left: auto; padding-inline: 0.6rem }
