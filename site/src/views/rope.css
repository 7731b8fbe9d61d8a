.rope {
  position: absolute;
  inset: 0;
  width: 100%;
  height: 100%;
  pointer-events: none;
}

.leg {
  color: light-dark(#1f5fbf, #4f9bff);
  fill: none;
  stroke-linecap: round;
  animation: appear 0.12s calc(var(--order) * 0.12s) backwards;
}

.leg.extra { color: light-dark(#c3283c, #ff5c6c) }
.casing { stroke: var(--sheet); stroke-width: 9 }
.pitch, .camp { stroke: currentColor; stroke-width: 5 }

.pitch {
  stroke-dasharray: 1;
  animation: pay-out 0.14s calc(var(--order) * 0.12s) linear backwards;
}

@keyframes appear {
  from { opacity: 0 }
}

@keyframes pay-out {
  from { stroke-dashoffset: 1 }
}
