import ../rules/helpers { grid_of }

const heights = "2143 1234 3412 4321"

test "each summit is over its own cell, and as high as its number" (seed: u16) {
  grid = grid_of(heights)
  terrain = Terrain(grid, seed)
  for cell in grid.cells() {
    point = terrain.points[(cell.row * 4 + 2) * 17 + cell.column * 4 + 2]
    expect point.x == F64(cell.column) - 1.5 and point.y == F64(cell.row) - 1.5
    expect point.z.is_near(0.355 * F64(grid.at(cell)), 0.0001)
  }

  expect terrain.points.count(point => point.z > 1.4) == 4
}

test "before it rises, the range lies on the map, and all of it shows" {
  flat = Camera(4, 30.0, 0.0)
  expect flat.see(summit(Cell { row: 0, column: 3 }, 4, 4)).pair() == "150,-150"
  expect Terrain(grid_of(heights), 1).seen_by(flat).count(polygon => not polygon.points.is_empty())
    == 16 * 32
}

test "the risen range fits in its picture, however it's turned" {
  for size in 4..=7 {
    limit = F64(size + 2) * 50.0
    extremes = camera.slab_corners(size, -0.4) + [summit(Cell { row: 0, column: 0 }, size, size)]
    for degrees in -180..=180 by 5 {
      spots = extremes.map(point => Camera(size, F64(degrees), 1.0).see(point))
      expect spots.all(spot => spot.x.abs() < limit and spot.y.abs() < limit)
    }
  }
}

fn first_y(polygon: Polygon) -> F64 {
  polygon.points.cut(' ').0.cut(',').1?.to_float() else panic("no point")
}

test "the far corner is painted first and the near one last, from any side" {
  level_ground = Terrain(Grid.empty(4), 1)
  for degrees in [-135.0, -45.0, 45.0, 135.0] {
    polygons = level_ground.seen_by(Camera(4, degrees, 1.0))
    expect first_y(polygons[0]) < -90.0 and first_y(polygons[polygons.size - 1]) > 140.0
  }
}
