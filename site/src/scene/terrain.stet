// Builds a little range of triangles from a finished grid. Each cell's summit is at its middle,
// and is exactly as high as its number says. The slopes between them are roughened at random.
import random { Rng }
import ../rules/grid { Cell, Grid }
import ./camera { Camera, Point, is_facing }

const points_per_cell = 4

// A peak's slopes reach this far, which is short of its neighbors' summits.
const reach = 0.95

pub data Color { red: Int, green: Int, blue: Int }

// A triangle in one square of the lattice, whose corners are positions in the list of points.
data Facet { across: Int, down: Int, corners: (Int, Int, Int), color: Color }

pub type Terrain { points: List<Point>, facets: List<Facet> }

pub fn Terrain.new(grid: Grid, seed: Int) -> Terrain {
  var rng = random.new(seed)
  side = grid.size * points_per_cell + 1
  points = List.filled_by(side * side, i => ground_point(grid, i % side, i / side, edit rng))
  var facets = List<Facet>()
  for down in 0..side - 1 {
    for across in 0..side - 1 {
      for (a, b, c) in halves(across, down, side) {
        color = color_of(points[a], points[b], points[c], grid.size)
        facets.push(Facet { across, down, corners: (a, b, c), color })
      }
    }
  }

  Terrain { points, facets }
}

// The top of a cell's peak. A height of 0 is the ground.
pub fn summit(cell: Cell, height: Int, size: Int) -> Point {
  middle = F64(size - 1) / 2.0
  Point { x: F64(cell.column) - middle, y: F64(cell.row) - middle, z: altitude(height, size) }
}

fn altitude(height: Int, size: Int) -> F64 { (0.9 + 0.13 * F64(size)) * F64(height) / F64(size) }

fn ground_point(grid: Grid, across: Int, down: Int, edit rng: Rng) -> Point {
  half = F64(grid.size) / 2.0
  (x, y) = (F64(across) / F64(points_per_cell) - half, F64(down) / F64(points_per_cell) - half)
  if x.abs() == half or y.abs() == half { return Point { x, y, z: 0.0 } }
  is_summit = [across, down].all(at => at % points_per_cell == points_per_cell / 2)
  if is_summit { return Point { x, y, z: land_height(grid, x, y) } }
  (rough_x, rough_y) = (x + 0.13 * (rng.float() - 0.5), y + 0.13 * (rng.float() - 0.5))
  z = land_height(grid, rough_x, rough_y) * (0.9 + 0.18 * rng.float())

  // The outermost slopes are eased, or they'd end in a cliff.
  is_near_edge = half - max(x.abs(), y.abs()) < 0.5
  Point { x: rough_x, y: rough_y, z: if is_near_edge { z * 0.7 } else { z } }
}

// The land follows whichever peak's slope is highest here.
fn land_height(grid: Grid, x: F64, y: F64) -> F64 {
  var highest = 0.0
  for cell in grid.cells() {
    top = summit(cell, grid.at(cell), grid.size)
    closeness = 1.0 - (top.x - x).hypot(top.y - y) / reach
    if closeness > 0.0 { highest = max(highest, top.z * closeness.pow(1.25)) }
  }

  highest
}

// Cuts a square of the lattice into two clockwise triangles. The cuts alternate, so that eight
// ridges meet at each summit.
fn halves(across: Int, down: Int, side: Int) -> List<(Int, Int, Int)> {
  a = down * side + across
  (b, c, d) = (a + 1, a + side + 1, a + side)
  if (down + across) % 2 == 0 { [(a, b, c), (a, c, d)] } else { [(a, b, d), (b, c, d)] }
}

// From the valleys up. `top` is the share of the tallest peak's height at which a band ends.
table Band | top: F64 | red: F64 | green: F64 | blue: F64 {
  meadow   | 0.13     | 150.0    | 198.0      | 120.0
  forest   | 0.27     | 110.0    | 170.0      | 108.0
  heath    | 0.39     | 190.0    | 190.0      | 122.0
  scree    | 0.51     | 206.0    | 168.0      | 124.0
  rock     | 0.62     | 172.0    | 152.0      | 146.0
  snow     | 1.0      | 255.0    | 255.0      | 255.0
}

// The shade is bluish, as it is under a clear sky.
fn color_of(a: Point, b: Point, c: Point, size: Int) -> Color {
  share = (a.z + b.z + c.z) / 3.0 / altitude(size, size)
  band = Band.all.first_where(it => share <= it.top) else :snow
  light = sunlight(a, b, c)
  Color {
    red: (band.red * (0.6 + 0.52 * light)).to_int_clamped(0, 255),
    green: (band.green * (0.67 + 0.42 * light)).to_int_clamped(0, 255),
    blue: (band.blue * (0.82 + 0.2 * light)).to_int_clamped(0, 255),
  }
}

// How squarely a triangle faces the sun, from 0 to 1. The sun is over the map's bottom left corner.
fn sunlight(a: Point, b: Point, c: Point) -> F64 {
  (u, v) = (offset(a, b), offset(a, c))
  (x, y, z) = (u.y * v.z - u.z * v.y, u.z * v.x - u.x * v.z, u.x * v.y - u.y * v.x)
  max((-0.6 * x + 0.52 * y + 0.6 * z) / x.hypot(y).hypot(z), 0.0)
}

fn offset(from: Point, to: Point) -> Point {
  Point { x: to.x - from.x, y: to.y - from.y, z: to.z - from.z }
}

pub data Polygon { points: Text, color: Color }

// The facets in the order to paint them in, which is a sweep of the lattice from its far corner.
// One that faces away keeps its place but has no points, so that from frame to frame no color
// changes.
pub fn Terrain.seen_by(self, camera: Camera) -> List<Polygon> {
  spots = @points.map(point => camera.see(point))
  pairs = spots.map(spot => spot.pair())
  (rightward, downward) = camera.toward_viewer()
  sweep = @facets.sorted_by(facet => (facet.down * downward, facet.across * rightward))
  sweep.map(facet => {
    (a, b, c) = facet.corners
    points = if is_facing(spots[a], spots[b], spots[c]) {
      "{pairs[a]} {pairs[b]} {pairs[c]}"
    } else {
      ""
    }

    Polygon { points, color: facet.color }
  })
}
