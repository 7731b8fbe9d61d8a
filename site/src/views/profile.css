.profile {
  display: block;
  width: 100%;
  background: linear-gradient(light-dark(#b9daf0, #1b2f4e), light-dark(#fbefd5, #4d5578) 85%);
}

.sun { fill: light-dark(#fff8dc, #e8ecf5) }
.far { fill: light-dark(#7f9fbd, #0d1a2e); opacity: 0.2 }
.ground { fill: #3d6648 }
.shade { fill: #2a2550; opacity: 0.2 }
.outline { fill: none; stroke: #4a3d2880; stroke-linejoin: round }

.ghost-peak {
  fill: #ffffff38;
  stroke: var(--faint-ink);
  stroke-width: 1.3;
  stroke-dasharray: 4 4;
}

text { fill: #fff; font-size: var(--profile-text, 16px); font-weight: 700; text-anchor: middle }
.unknown { fill: #c4dbc2; font-weight: 400 }

.spotlight rect { fill: #c3283c; stroke: #fffcf4; stroke-width: 2 }

.ascent { color: light-dark(#1f5fbf, #3f86ee) }
.rival-rope { color: light-dark(#8e3ba8, #b45fd0) }
.imagined-rope .leg { color: light-dark(#68717a, #97a2ad) }
.imagined-rope .pitch { stroke-dasharray: 1 6 }
.extra { color: light-dark(#c3283c, #e8485c) }
.pitch { fill: none; stroke: currentColor; stroke-width: 2.6; stroke-linecap: round }
.post { fill: currentColor; stroke: #fffcf4; stroke-width: 1.5 }
