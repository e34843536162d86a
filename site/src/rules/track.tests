import ./plan { Radius }

type Spot = Int where 0 <= it <= 20

fn track_through(corners: [(Int, Int)], radius: F64) -> Track {
  Track(corners.map(((x, y)) => Waypoint { at: Vector { x: F64(x), y: F64(y) }, radius }))
}

fn is_at(found: Vector, x: F64, y: F64) -> Bool { (found - Vector { x, y }).length() < 0.01 }

test "a rectangle's bends make up one circle" {
  track = track_through([(0, 0), (4000, 0), (4000, 2000), (0, 2000)], 500.0)
  expect track.length().is_near(2.0 * 3000.0 + 2.0 * 1000.0 + tau * 500.0, 1e-6)
  expect track.is_clockwise()
  expect is_at(track.legs[1].bend.centre(), 3500.0, 500.0)
  expect is_at(track.pose(0.0).at, 0.0, 500.0)
  expect is_at(track.pose(pi * 125.0).at, 146.45, 146.45)
  expect is_at(track.pose(pi * 250.0 + 1000.0).at, 1500.0, 0.0)
  expect is_at(track.pose(-200.0).at, 0.0, 700.0)
}

test "left turns bend the other way" {
  track = track_through([(0, 0), (0, 2000), (4000, 2000), (4000, 0)], 500.0)
  expect not track.is_clockwise()
  expect is_at(track.legs[1].bend.centre(), 500.0, 1500.0)
}

test "bends that would overlap are tightened until they meet" {
  track = track_through([(0, 0), (4000, 0), (4000, 600), (0, 600)], 500.0)
  expect track.legs.all(leg => leg.bend.radius.is_near(300.0, 1e-6))
  expect track.legs[1].straight < 1e-6
}

test "a corner in line with its neighbours has no bend" {
  track = track_through([(0, 0), (2000, 1000), (4000, 2000), (0, 2000)], 100.0)
  expect track.legs.map(leg => leg.bend.is_straight()) == [false, true, false, false]
}

// The grid is coarse, so that corners often coincide, line up or double back.
test "any track is unbroken, and no bend is wider than was asked" (spots: [(Spot, Spot)]) {
  corners = [(0, 0), (3000, 0), (3000, 0)] + spots.map(((x, y)) => (x * 300, y * 300))
  track = track_through(corners, 400.0)
  for i, leg in track.legs {
    next = track.legs[(i + 1) % track.legs.size].bend.start()
    expect is_at(leg.pose(leg.length()).at, next.x, next.y)
    expect (leg.bend.pose(1.0).at - leg.bend.end()).length() < 0.01
    expect 0.0 <= leg.bend.radius <= 400.0
  }
}

type Crowd = List<(Spot, Spot, Radius)> where it.size <= 23

// Most of its sides are too short for their bends.
fn crowded(more: Crowd, radius: Radius) -> List<Waypoint> {
  first: Crowd = [(0, 0, radius), (20, 0, radius), (20, 5, radius)]
  (first + more).map(((x, y, asked)) => Waypoint {
    at: Vector { x: F64(x), y: F64(y) } * 150.0,
    radius: F64(asked),
  })
}

test "a bend is tighter than was asked only if no straight is left on one side of it" (
  more: Crowd,
  radius: Radius,
) {
  waypoints = crowded(more, radius)
  legs = Track(waypoints).legs
  for i, leg in legs {
    before = legs[(i + legs.size - 1) % legs.size]
    expect is_at(before.pose(before.length()).at, leg.bend.start().x, leg.bend.start().y)
    expect leg.bend.radius <= waypoints[i].radius
    if leg.bend.radius < waypoints[i].radius - 1e-6 {
      expect min(before.straight, leg.straight) < 1e-6
    }
  }
}

test "no bend gives up more than its proportion of a side that's too short" (
  more: Crowd,
  radius: Radius,
) {
  waypoints = crowded(more, radius)
  (legs, count) = (Track(waypoints).legs, waypoints.size)
  side = List.filled_by(count, i => (waypoints[(i + 1) % count].at - waypoints[i].at).length())

  // No bend counts as wanting more than the whole of a side.
  wanted = List.filled_by(count, i => {
    setback = waypoints[i].radius * (legs[i].bend.turn.abs() / 2.0).tan()
    min(setback, min(side[(i + count - 1) % count], side[i]))
  })

  for i, leg in legs {
    (before, after) = ((i + count - 1) % count, (i + 1) % count)
    setback = leg.bend.setback + 1e-6
    expect setback >= wanted[i]
      or setback / wanted[i] >= side[before] / (wanted[before] + wanted[i])
      or setback / wanted[i] >= side[i] / (wanted[i] + wanted[after])
  }
}

test "the radii don't depend on how the loop is lettered" (more: Crowd, radius: Radius, first: u8) {
  waypoints = crowded(more, radius)
  (start, count) = (Int(first) % waypoints.size, waypoints.size)
  shifted = Track(waypoints[start..] + waypoints[..start]).legs
  reversed = Track(waypoints.reversed()).legs
  for i, leg in Track(waypoints).legs {
    expect shifted[(i + count - start) % count].bend.radius.is_near(leg.bend.radius, 1e-6)

    // A corner that shares its spot may turn when it's come to one way, and not the other.
    other = reversed[count - 1 - i].bend
    if leg.bend.is_straight() or other.is_straight() { continue }
    expect other.radius.is_near(leg.bend.radius, 1e-6)
  }
}
