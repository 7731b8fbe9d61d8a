.frame { display: flex; flex-direction: column }
.stage { container-type: inline-size; width: 100%; margin-inline: auto }

/* The map gives up just the notice's height, so that no key or tool moves when it comes or goes. */
.frame:has(.unsaved) .stage { width: calc(100% - 1.75rem) }

.unsaved {
  margin: 0;
  padding: 0.25rem;
  border-radius: 8px;
  background: var(--bad);
  color: var(--sheet);
  font-size: 0.85rem;
  line-height: 1.25rem;
  text-align: center;
}
