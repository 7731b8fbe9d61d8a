// A tent in the current color, standing on the point (x, y).
pub view Tent(x: F64, y: F64, width: F64) {
  <g class="tent" transform="translate({x.to_fixed(1)} {y.to_fixed(1)}) scale({width / 20.0})">
    <path
      d="M -10 0 L 0 -16 L 10 0 Z"
      fill="currentColor"
      stroke="#fffcf4"
      stroke-width="1.4"
      stroke-linejoin="round"
    />
    <path d="M -3 -0.7 L 0 -8 L 3 -0.7 Z" fill="#fffcf4"/>
  </g>
}
