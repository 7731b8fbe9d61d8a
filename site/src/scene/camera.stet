// Turns points in the range into points in a picture. A cell is 1 unit wide, and the origin is the
// middle of the map, with x to the right, y toward the bottom row and z up.

pub data Point { x: F64, y: F64, z: F64 }

// A place in the picture, where a cell of the flat map is 100 wide.
pub data Spot { x: F64, y: F64 }

pub fn Spot.pair(self) -> Text { "{@x.round_to(1)},{@y.round_to(1)}" }

// How far the camera leans from straight down, in degrees, once the range has risen.
const full_tilt = 50.0

// The width of the ledge around the range, on which the clues lie.
const ledge = 0.8

// The corners of the slab that the range stands on, clockwise. It's a square with its corners cut
// off, which lets the camera come closer.
pub fn slab_corners(size: Int, z: F64) -> List<Point> {
  (short, long) = (F64(size) / 2.0, F64(size) / 2.0 + ledge)
  corners = [(-short, -long), (short, -long), (long, -short), (long, short)]
  corners.map(((x, y)) => Point { x, y, z }) + corners.map(((x, y)) => Point { x: -x, y: -y, z })
}

pub type Camera { turn: (F64, F64), tilt: (F64, F64), rise: F64, scale: F64 }

// At a rise of 0 it sees the flat map, just where that was on the page. At 1 it sees the whole
// range, turned by `degrees`, and from far enough back that the corners fit at any angle.
pub fn Camera.new(size: Int, degrees: F64, rise: F64) -> Camera {
  half = F64(size) / 2.0
  fitted = (half + 0.92) / (half + ledge).hypot(half)
  Camera {
    turn: sine_and_cosine(degrees * rise),
    tilt: sine_and_cosine(full_tilt * rise),
    rise,
    scale: 100.0 * (1.0 + (fitted - 1.0) * rise),
  }
}

fn sine_and_cosine(degrees: F64) -> (F64, F64) {
  (degrees.to_radians().sin(), degrees.to_radians().cos())
}

pub fn Camera.see(self, point: Point) -> Spot {
  ((turn_sine, turn_cosine), (tilt_sine, tilt_cosine)) = (@turn, @tilt)
  across = point.x * turn_cosine - point.y * turn_sine
  near = point.x * turn_sine + point.y * turn_cosine

  // The ground sinks a little as the peaks grow, to keep the picture centered.
  up = (point.z - 0.4) * @rise
  Spot { x: across * @scale, y: (near * tilt_cosine - up * tilt_sine) * @scale }
}

// Which way along x, and which way along y, leads toward the viewer. Each is 1 or -1.
pub fn Camera.toward_viewer(self) -> (Int, Int) {
  (if @turn.0 < 0.0 { -1 } else { 1 }, if @turn.1 < 0.0 { -1 } else { 1 })
}

// How far behind the range a side is, given the way that it faces. That's 1 for the far side when
// it's square on, and -1 for the near one.
pub fn Camera.farness(self, x: F64, y: F64) -> F64 { -(x * @turn.0 + y * @turn.1) }

// Whether a face whose corners go clockwise, as seen from outside, is turned toward the camera.
pub fn is_facing(a: Spot, b: Spot, c: Spot) -> Bool {
  (b.x - a.x) * (c.y - a.y) > (b.y - a.y) * (c.x - a.x)
}
