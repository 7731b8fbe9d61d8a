.contours {
  position: absolute;
  inset: 0;
  width: 100%;
  height: 100%;
}

path {
  stroke: #6b54307a;
  stroke-width: 0.9;
  animation: swell 0.25s ease-out;
}

@keyframes swell {
  from { transform: scale(0.6); opacity: 0 }
}
