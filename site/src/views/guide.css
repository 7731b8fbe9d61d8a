.guide { position: relative; padding: 0; overflow: hidden }
.words { display: grid; gap: 0.55rem; padding: 0.9rem 1.1rem 1.1rem }
.close { position: absolute; top: 0.5rem; right: 0.5rem; border-radius: 50%; background: var(--sheet) }

header {
  display: flex;
  flex-wrap: wrap;
  align-items: center;
  justify-content: space-between;
  gap: 0.2rem 0.6rem;
}

b { white-space: nowrap }
.first { color: var(--rope) }
.second { color: light-dark(#8e3ba8, #dba4ee) }
.good { color: var(--good) }
.bad { color: var(--bad) }
.prompt { color: var(--faint-ink) }

.tally { color: light-dark(#cfc8b6, #4d5e70) }
.made { color: var(--rope) }
.extra { color: var(--bad) }
.cross { stroke: var(--bad); stroke-width: 2.5; stroke-linecap: round }

/* Below the map, the words come first. A report comes apart, so other cards can go above its picture. */
@media (width < 56rem), (height < 30rem) {
  .guide { display: flex; flex-direction: column-reverse }
  .guide.reporting { display: contents }
  .reporting > div { overflow: hidden; border: 1px solid var(--edge); border-radius: 14px }
  .reporting > .words { position: relative; gap: 0.3rem; padding: 0.6rem 0.9rem; background: var(--sheet) }
  header { padding-right: 2rem }
}
