import ../rules/clues { Heading }
import ../rules/grid { Grid }
import ../rules/ticket { TicketSize }

fn all_teams(size: TicketSize) -> List<Team> {
  Grid.empty(size).lines().flat_map(line => Heading.all.map(heading => Team { line, heading }))
}

test "from the side, a higher peak is higher in the picture, however far along the line it is" {
  size = TicketSize(each(4..=7))
  for team in all_teams(size) {
    for degrees in -180..=180 by 15 {
      turned = side_on(team, F64(degrees))
      expect turned.abs() <= 180.0 and (turned - F64(degrees)).abs() <= 90.0
      camera = Camera(size, turned, 1.0)
      start = camera.see(sign_point(team, size, camera))
      for position in 0..size {
        for height in 1..=size {
          rise = start.y - camera.see(summit(team.cell(position, size), height, size)).y
          expect (rise / F64(height)).is_near(19.5, 4.5)
        }
      }
    }
  }
}

// A sign is 38 by 32 on a 5 × 5 range, and grows with the picture.
test "however the range is turned, each clue is in the picture, and clear of the others" {
  size = TicketSize(each(4..=7))
  (limit, scale) = (F64(size + 2) * 50.0, F64(size + 2) / 7.0)
  for degrees in -180..=180 {
    camera = Camera(size, F64(degrees), 1.0)
    signs = all_teams(size).map(team => camera.see(sign_point(team, size, camera)))
    for at, sign in signs {
      expect sign.x.abs() + 19.0 * scale < limit and sign.y.abs() + 16.0 * scale < limit
      for other in signs[..at] {
        expect ((sign.x - other.x) / 38.0).hypot((sign.y - other.y) / 32.0) > scale
      }
    }
  }
}
