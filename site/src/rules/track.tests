type Spot = Int where 0 <= it <= 20

fn track_through(corners: [(Int, Int)], radius: F64) -> Track {
  Track(corners.map(((x, y)) => Waypoint { at: Vector { x: F64(x), y: F64(y) }, radius }))
}

fn is_at(found: Vector, x: F64, y: F64) -> Bool { (found - Vector { x, y }).length() < 0.01 }

test "a rectangle's bends make up one circle" {
  track = track_through([(0, 0), (4000, 0), (4000, 2000), (0, 2000)], 500.0)
  expect track.length().is_near(2.0 * 3000.0 + 2.0 * 1000.0 + tau * 500.0, 1e-6)
  expect track.is_clockwise()
  expect is_at(track.legs[1].bend.centre(), 3500.0, 500.0)
  expect is_at(track.pose(0.0).at, 0.0, 500.0)
  expect is_at(track.pose(pi * 125.0).at, 146.45, 146.45)
  expect is_at(track.pose(pi * 250.0 + 1000.0).at, 1500.0, 0.0)
  expect is_at(track.pose(-200.0).at, 0.0, 700.0)
}

test "left turns bend the other way" {
  track = track_through([(0, 0), (0, 2000), (4000, 2000), (4000, 0)], 500.0)
  expect not track.is_clockwise()
  expect is_at(track.legs[1].bend.centre(), 500.0, 1500.0)
}

test "bends that would overlap are tightened until they meet" {
  track = track_through([(0, 0), (4000, 0), (4000, 600), (0, 600)], 500.0)
  expect track.legs.all(leg => leg.bend.radius.is_near(300.0, 1e-6))
  expect track.legs[1].straight < 1e-6
}

test "a corner in line with its neighbours has no bend" {
  track = track_through([(0, 0), (2000, 1000), (4000, 2000), (0, 2000)], 100.0)
  expect track.legs.map(leg => leg.bend.is_straight()) == [false, true, false, false]
}

// The grid is coarse, so that corners often coincide, line up or double back.
test "any track is unbroken, and no bend is wider than was asked" (spots: [(Spot, Spot)]) {
  corners = [(0, 0), (3000, 0), (3000, 0)] + spots.map(((x, y)) => (x * 300, y * 300))
  track = track_through(corners, 400.0)
  for i, leg in track.legs {
    next = track.legs[(i + 1) % track.legs.size].bend.start()
    expect is_at(leg.pose(leg.length()).at, next.x, next.y)
    expect (leg.bend.pose(1.0).at - leg.bend.end()).length() < 0.01
    expect 0.0 <= leg.bend.radius <= 400.0
  }
}
