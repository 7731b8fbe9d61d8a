.guide { position: relative; padding: 0; overflow: hidden }
.words { display: grid; gap: 0.55rem; padding: 0.9rem 1.1rem 1.1rem }
.close { position: absolute; top: 0.5rem; right: 0.5rem; border-radius: 50%; background: var(--sheet) }

header {
  display: flex;
  flex-wrap: wrap;
  align-items: center;
  justify-content: space-between;
  gap: 0.2rem 0.6rem;
}

b { white-space: nowrap }
.first { color: var(--rope) }
.second { color: light-dark(#8e3ba8, #dba4ee) }
.good { color: var(--good) }
.bad { color: var(--bad) }
.prompt { color: var(--faint-ink) }

.tally { color: light-dark(#cfc8b6, #4d5e70) }
.made { color: var(--rope) }
.extra { color: var(--bad) }
.cross { stroke: var(--bad); stroke-width: 2.5; stroke-linecap: round }
