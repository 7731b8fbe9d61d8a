.range-view {
  display: block;
  width: 100%;
  cursor: grab;
  touch-action: pan-y;
  user-select: none;
}

/* The stroke hides the hairline gaps between facets. */
.land polygon { fill: currentColor; stroke: currentColor; stroke-width: 0.7; stroke-linejoin: round }
.ledge { fill: #93bf76 }
.earth { fill: #96704c }
.earth.shaded { fill: #7c5c42 }

text { font-size: 21px; font-weight: 700; text-anchor: middle }

.post { cursor: pointer; outline: none }
.post ellipse { fill: #fffcf4; stroke: #4f7a45; stroke-width: 1.5 }
.post text { fill: var(--land-ink); font-size: 26px }
.post:hover ellipse, .post:focus-visible ellipse { stroke: var(--land-ink); stroke-width: 4 }
.post[aria-pressed="true"] ellipse { fill: #1f5fbf }
.post[aria-pressed="true"] text { fill: #fff }

.summit-height { fill: var(--land-ink); stroke: #fffcf4; stroke-width: 5; stroke-linejoin: round; paint-order: stroke }

.high-route { color: #1f5fbf; pointer-events: none }
polyline { fill: none; stroke-linecap: round; stroke-linejoin: round }
.pole { stroke: #6b4f35; stroke-width: 4 }
.casing { stroke: #fffcf4; stroke-width: 6.5 }
.high-rope { stroke: currentColor; stroke-width: 3.5 }
