// One line seen from the side, with ropes strung between its summits.
import ../rules/chain { blank }
import ../rules/clues { Heading }
import ./contours { tint }
import ./tent { Tent }

const width = 400.0
const margin = 42.0
const ground = 178.0
const tallest = 140.0

// The lists go from left to right. A blank that has a height in `ghosts` is drawn in outline.
pub view Profile(heights: [Int], ghosts: [Int], label: Str, children: view()) {
  live size = heights.size

  <svg class="profile" viewBox="0 0 {width} 210" role="img" aria-label={label}>
    <circle class="sun" cx="28" cy="28" r="13"/>
    <path
      class="far"
      d="M0 130 40 96 70 116 122 62 170 112 205 88 250 120 312 54 366 108 400 84V180H0Z"
    />
    <path class="far" d="M0 150 52 124 98 146 160 116 226 150 282 120 340 146 400 126V180H0Z"/>
    <rect class="ground" y={ground} width={width} height="32"/>
    // The low peaks are drawn last, so that they stand in front.
    for position in List.filled_by(@size, i => i).sorted_by(i => -heights[i]) key position {
      if heights[position] != blank {
        <Mountain x={x_of(position, @size)} height={heights[position]} size={@size}/>
      }
    }
    for position, height in heights key position {
      x = x_of(position, @size)
      if height != blank {
        <text class="entry" x={x} y="200">{height}</text>
      } else if ghosts.get(position) is some(ghost) {
        <path class="ghost-peak" d={slopes(x, ghost, @size)}/>
        <text class="entry unknown" x={x} y="200">"({ghost})"</text>
      } else {
        <text class="entry unknown" x={x} y="200">"?"</text>
      }
    }
    children()
  </svg>
}

fn x_of(position: Int, size: Int) -> F64 {
  margin + (width - 2.0 * margin) * (F64(position) + 0.5) / F64(size)
}

fn y_of(height: Int, size: Int) -> F64 { ground - tallest * F64(height) / F64(size) }

fn half_base(height: Int, size: Int) -> F64 {
  (135.0 + 150.0 * F64(height) / F64(size)) / F64(size)
}

fn slopes(x: F64, height: Int, size: Int) -> Text {
  half = half_base(height, size)
  "M {x - half} {ground} L {x} {y_of(height, size)} L {x + half} {ground}"
}

// A mountain has the same bands of color as its contours on the map.
view Mountain(x: F64, height: Int, size: Int) {
  live (top, half) = (y_of(height, size), half_base(height, size))

  <g class="mountain">
    for level in 1..=height {
      <path d={cap(x, height, level, size)} style.fill="var(--land-{tint(level, size)})"/>
    }
    <path
      class="shade"
      d="M {x} {@top} L {x + @half} {ground} H {x + @half * 0.1} L {x + @half * 0.22} {(@top + ground) / 2.0} Z"
    />
    <path class="outline" d={slopes(x, height, size)}/>
  </g>
}

// The part of a mountain from a level upward, with a ragged lower edge.
fn cap(x: F64, height: Int, level: Int, size: Int) -> Text {
  bottom = y_of(level - 1, size)
  half = half_base(height, size) * F64(height - level + 1) / F64(height)
  rag = if level == 1 { 0.0 } else { 4.0 }
  "M {x - half} {bottom} L {x} {y_of(height, size)} L {x + half} {bottom} L {x + half * 0.4} {bottom - rag}"
    + " L {x} {bottom + rag} L {x - half * 0.5} {bottom - rag} Z"
}

// A second rope in the same picture is a `rival`'s, and one over imagined peaks is `imagined`.
pub type Look = plain | rival | imagined

// A team's rope, to draw inside a Profile. The heights are in the order that the team meets them.
pub view Ascent(heights: [Int], camps: [Int], heading: Heading, clue: Int, look: Look) {
  live start = (from_own_side(20.0, heading), ground - 15.0)
  live stops = camps.map(position => {
    (
      from_own_side(x_of(position, heights.size), heading),
      y_of(heights[position], heights.size) + 3.0,
    )
  })

  <g class="ascent {look.name}-rope">
    for i, (x, y) in @stops key i {
      (from_x, from_y) = if i == 0 { @start } else { @stops[i - 1] }
      <g class="leg" class.extra={i >= clue}>
        <path
          class="pitch"
          d="M {from_x} {from_y} Q {(from_x + x) / 2.0} {(from_y + y) / 2.0 + 9.0} {x} {y}"
        />
        <Tent x={x} y={y} width={24.0}/>
      </g>
    }
    <circle class="post" cx={@start.0} cy={@start.1} r="13"/>
    <text class="post-clue" x={@start.0} y={@start.1 + 5.5}>{clue}</text>
  </g>
}

fn from_own_side(x: F64, heading: Heading) -> F64 {
  if heading == :forward { x } else { width - x }
}

// Turns a team's view of a line into the map's, or the other way.
pub fn facing(heights: [Int], heading: Heading) -> List<Int> {
  if heading == :forward { heights } else { heights.reversed() }
}

// Picks out the number under one peak, inside a Profile.
pub view Spotlight(position: Int, heights: [Int]) {
  <g class="spotlight" transform="translate({x_of(position, heights.size)} 0)">
    <rect x="-16" y={ground + 2.0} width="32" height="28" rx="7"/>
    <text y="200">{heights[position]}</text>
  </g>
}
