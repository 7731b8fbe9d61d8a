/* The clues have a track on each side, as wide as a cell. */
.board {
  --cell: calc(100cqw / var(--tracks));
  position: relative;
  display: grid;
  grid-template: repeat(var(--tracks), var(--cell)) / repeat(var(--tracks), var(--cell));
  user-select: none;
}

.sheet {
  grid-area: 2 / 2 / -2 / -2;
  border-radius: 3px;
  background: var(--sheet);
  box-shadow: 0 0 0 2px var(--faint-ink), 0 10px 30px -8px #3d2f1052;
}

.cell, .clue {
  position: relative;
  display: grid;
  place-items: center;
  min-width: 0;
  min-height: 0;
  padding: 0;
  border-radius: 0;
  touch-action: manipulation;
}

.cell { box-shadow: inset 0 0 0 0.5px var(--edge) }

.cell.on-route { background: color-mix(in srgb, var(--rope) 13%, transparent) }
.cell.repeated { background: color-mix(in srgb, var(--bad) 20%, transparent) }
.cell.hinted { background: color-mix(in srgb, var(--lamp) 34%, transparent) }

.cell.cursor {
  outline: 3px solid var(--ink);
  outline-offset: -3px;
  border-radius: 4px;
}

.height {
  position: relative;
  display: grid;
  place-items: center;
  width: max(1.15rem, var(--cell) * 0.4);
  aspect-ratio: 1;
  border-radius: 50%;
  color: var(--land-ink);
  font-size: max(1rem, var(--cell) * 0.35);
  font-weight: 700;
  line-height: 1;
}

.given .height {
  background: var(--land-ink);
  color: #fff;
  font-size: max(0.85rem, var(--cell) * 0.3);
}

.repeated .height { color: #b3122a; text-decoration: underline }
.repeated.given .height { background: #b3122a; color: #fff }

.notes {
  display: grid;
  grid-template: repeat(var(--rows), calc(var(--cell) * 0.29)) / repeat(var(--columns), calc(var(--cell) * 0.29));
  place-items: center;
  color: var(--faint-ink);
  font-size: max(0.62rem, var(--cell) * 0.23);
  font-style: italic;
  font-weight: 600;
  line-height: 1;
}

.marked {
  display: grid;
  place-items: center;
  place-self: stretch;
  border-radius: 3px;
  background: var(--good);
  color: var(--sheet);
  font-style: normal;
}

/* The one whose reason is showing is filled in. A stroke through so small a digit would hide it. */
.ruled-out { background: var(--sheet); box-shadow: inset 0 0 0 1px var(--bad); color: var(--bad) }
.ruled-out.current { background: var(--bad); color: var(--sheet) }

/* A clue is a pin whose point shows which way its team sets out. */
.clue { --tone: var(--ink); --fill: var(--sheet); background: none; color: var(--tone) }
.clue[data-side="left"] { --turn: 45deg }
.clue[data-side="top"] { --turn: 135deg }
.clue[data-side="right"] { --turn: 225deg }
.clue[data-side="bottom"] { --turn: 315deg }

.clue::before {
  content: "";
  position: absolute;
  inset: 21%;
  border: 2px solid var(--tone);
  border-radius: 50% 8% 50% 50%;
  background: var(--fill);
  rotate: var(--turn);
  transition: background 0.15s, scale 0.15s;
}

.clue.met { --tone: var(--good) }
.clue.broken { --tone: var(--bad) }
.clue.asked { --fill: color-mix(in srgb, var(--lamp) 45%, var(--sheet)) }
.clue[aria-pressed="true"] { --fill: var(--tone); color: var(--sheet) }
.clue[aria-pressed="true"]:not(.met, .broken) { --tone: var(--rope) }
.clue:hover::before { scale: 1.1 }
.clue:focus-visible { border-radius: 50%; outline-offset: -4px }

.camps {
  position: relative;
  font-size: max(0.95rem, var(--cell) * 0.33);
  font-weight: 700;
  line-height: 1;
}

/* A tick for a clue that's met, or the number of camps by which it's out. */
.flag {
  position: absolute;
  top: 8%;
  right: 4%;
  display: grid;
  place-items: center;
  min-width: 1.45em;
  height: 1.45em;
  padding-inline: 0.15em;
  border-radius: 1em;
  background: var(--tone);
  box-shadow: 0 0 0 2px var(--paper);
  color: var(--sheet);
  font-size: max(0.65rem, var(--cell) * 0.18);
  font-weight: 700;
  line-height: 1;
}

.met .flag { font-size: calc(var(--cell) * 0.17) }

.broken .flag { margin: -0.3em }

/* It keeps to the outside, clear of the rope. */
[data-side="left"] .flag { right: auto; left: 4% }
[data-side="bottom"] .flag { top: auto; bottom: 8% }
.flag :global(svg) { width: 1em; height: 1em; stroke-width: 4 }
