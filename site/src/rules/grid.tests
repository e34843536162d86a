type Place = Int where -300 <= it <= 1500
type Length = Int where 0 <= it <= 400

test "a node is open just when the circle can stand there" (
  shapes: [(Place, Place, Length, Length, Length)],
  radius: Radius,
) {
  obstacles: List<Obstacle> = shapes[..min(shapes.size, 4)].map(
    ((left, top, width, depth, rounding)) => Shape {
      core: Box { left, top, right: left + width, bottom: top + depth },
      rounding,
    }
  )

  course = Course { floor: Box { left: 0, top: 0, right: 1810, bottom: 1500 }, obstacles, radius }
  expect course.open_nodes() == List.filled_by(51 * columns, node => course.is_open(point(node)))
}

// A partition crosses the room at y = 1,500, with a gap whose middle is at x = 1,500.
fn flood_past_gap(gap: Int) -> Flood {
  obstacles: List<Obstacle> = [(0, 1500 - gap / 2), (1500 + gap / 2, 20_000)].map(
    ((left, right)) => Shape { core: Box { left, top: 1500, right, bottom: 1500 } }
  )

  floor = Box { left: 0, top: 0, right: 20_000, bottom: 3000 }
  var flood = Flood(Course { floor, obstacles, radius: 300 }.open_nodes())
  flood.start_at(20 * columns + 20)
  flood
}

test "a flood goes through a gap as wide as its circle, and no narrower" {
  beyond = Point { x: 19_680, y: 2700 }
  expect flood_past_gap(600).node_within(0, beyond) is not none
  expect flood_past_gap(598).node_within(1499, beyond) is none
  expect flood_past_gap(598).node_within(1500, beyond) is not none
}
