// A peak as a map shows it, with one contour for each unit of its height.
import random

const corners = 9

// Which of the seven tints a level has. The top level of any grid is snow.
pub fn tint(level: Int, size: Int) -> Int { 1 + ((level - 1) * 6 + (size - 1) / 2) / (size - 1) }

// The seed picks the outline, so that no two peaks look quite alike.
pub view Contours(height: Int, size: Int, seed: Int) {
  <svg class="contours" viewBox="-50 -50 100 100" aria-hidden="true">
    for level in 1..=height {
      radius = 23.0 + 23.0 * F64(height - level) / F64(size - 1)
      <path d={outline(radius, seed)} style.fill="var(--land-{tint(level, size)})"/>
    }
  </svg>
}

// A smooth, slightly lumpy loop. Each corner is the control point of a curve between midpoints.
fn outline(radius: F64, seed: Int) -> Text {
  var rng = random.new(seed)
  points = List.filled_by(corners, i => {
    angle = (360.0 * (F64(i) + 0.4 * rng.float()) / F64(corners)).to_radians()
    reach = radius * (0.92 + 0.24 * rng.float())
    (reach * angle.cos(), reach * angle.sin())
  })

  var path = "M {midpoint(points[corners - 1], points[0])}"
  for i, (x, y) in points {
    path.add(" Q {x.to_fixed(1)} {y.to_fixed(1)} {midpoint((x, y), points[(i + 1) % corners])}")
  }

  path
}

fn midpoint(a: (F64, F64), b: (F64, F64)) -> Text {
  "{((a.0 + b.0) / 2.0).to_fixed(1)} {((a.1 + b.1) / 2.0).to_fixed(1)}"
}
