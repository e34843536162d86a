// A slow, plain model of the belt, for the rules to be compared with. It's written from the README,
// and must never call the rules, or one slip would change both.
import ./plan { Loop }
import ./vector { Vector }

// A bend, from where it starts to where it ends. It turns right if `turn` is positive.
pub data Arc { from: Vector, to: Vector, centre: Vector, radius: F64, turn: F64 }

fn cross(a: Vector, b: Vector) -> F64 { a.x * b.y - a.y * b.x }

fn unit(a: Vector) -> Vector {
  if a.length() > 0.0 { a * (1.0 / a.length()) } else { Vector { x: 1.0 } }
}

fn right_of(a: Vector) -> Vector { Vector { x: -a.y, y: a.x } }

// The corners once the take-up straight has moved this far to its right.
pub fn corners(route: Loop, slide: F64) -> List<Vector> {
  var points = route.corners.map(it => Vector { x: F64(it.x), y: F64(it.y) })
  (from, to) = (route.take_up, (route.take_up + 1) % points.size)
  shift = right_of(unit(points[to] - points[from])) * slide
  points[from] += shift
  points[to] += shift
  points
}

// The bend at each corner.
pub fn arcs(route: Loop, slide: F64) -> List<Arc> {
  points = corners(route, slide)
  count = points.size
  sides = List.filled_by(count, i => points[(i + 1) % count] - points[i])
  turns = List.filled_by(count, i => {
    before = sides[(i + count - 1) % count]
    cross(before, sides[i]).atan2(before.dot(sides[i]))
  })

  // No bend takes more than the whole of a side, and two that overlap are tightened in proportion.
  wanted = List.filled_by(
    count,
    i => min(
      F64(route.corners[i].radius) * (turns[i].abs() / 2.0).tan(),
      min(sides[(i + count - 1) % count].length(), sides[i].length()),
    ),
  )
  crowding = List.filled_by(count, i => {
    both = wanted[i] + wanted[(i + 1) % count]
    if both > sides[i].length() { both / sides[i].length() } else { 1.0 }
  })

  List.filled_by(count, i => {
    before = (i + count - 1) % count
    squeeze = max(crowding[before], crowding[i])
    setback = wanted[i] / squeeze
    radius = if turns[i] == 0.0 { 0.0 } else { setback / (turns[i].abs() / 2.0).tan() }
    from = points[i] - unit(sides[before]) * setback
    centre = from + right_of(unit(sides[before])) * radius.copysign(turns[i])
    Arc { from, to: points[i] + unit(sides[i]) * setback, centre, radius, turn: turns[i] }
  })
}

pub fn length(bends: [Arc]) -> F64 {
  var total = 0.0
  for i, bend in bends {
    total += bend.radius * bend.turn.abs() + (bends[(i + 1) % bends.size].from - bend.to).length()
  }

  total
}

// The least slide either way, in whole millimetres, that takes the loop past a whole number of
// links, and keeps it past for `lasting` more of the frame's 250.
pub fn least_slide(route: Loop, link: F64, lasting: Int = 0) -> Int? {
  drawn = (length(arcs(route, 0.0)) / link).floor()
  for slide in 1..=250 {
    for side in [1.0, -1.0] {
      var at = slide
      while (length(arcs(route, side * F64(at))) / link).floor() != drawn {
        if at == min(slide + lasting, 250) { return slide }
        at += 1
      }
    }
  }

  none
}
