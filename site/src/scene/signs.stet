// Where a team's clue stands on the risen range, and the angle from which its climb looks like one.
import ../rules/clues { Team }
import ./camera { Camera, Point }
import ./terrain { summit }

// A far clue is raised on a pole, to just above the highest peaks.
pub fn sign_point(team: Team, size: Int, camera: Camera) -> Point {
  (post, first) = (team.cell(-1, size), team.cell(0, size))
  farness = camera.farness(F64(post.column - first.column), F64(post.row - first.row))
  top = summit(post, size, size)
  Point { ..top, z: (top.z + 0.3) * (2.0 * farness).clamp(0.0, 1.0) }
}

// The angle nearest to `degrees` at which the team's line runs straight across the picture. From
// any other, one end is nearer and so looks lower, which can outweigh the climb.
pub fn side_on(team: Team, degrees: F64) -> F64 {
  first = if team.line.axis == :row { 0.0 } else { 90.0 }

  // The slider goes from -180 to 180, which a tie at either end would otherwise leave.
  (first + 180.0 * ((degrees - first) / 180.0).round()).clamp(first - 180.0, 180.0 - first)
}
