.rope {
  position: absolute;
  inset: 0;
  width: 100%;
  height: 100%;
  pointer-events: none;
}

/* The map's tints are always light, so the rope keeps its daytime colors. */
.leg {
  color: #1f5fbf;
  fill: none;
  stroke-linecap: round;
  animation: appear 0.12s calc(var(--order) * 0.12s) backwards;
}

.leg.extra { color: #c3283c }
.casing { stroke: #fffcf4; stroke-width: 8 }
.pitch, .camp { stroke: currentColor; stroke-width: 4 }

.pitch {
  stroke-dasharray: 1;
  animation: pay-out 0.14s calc(var(--order) * 0.12s) linear backwards;
}

@keyframes appear {
  from { opacity: 0 }
}

@keyframes pay-out {
  from { stroke-dashoffset: 1 }
}
