// A slow, plain model of the belt, for the rules to be compared with. It's written from the README,
// and must never call the rules, or one slip would change both.
import ./belt { Belt }
import ./plan { Door, Kitchen, Loop, Pillar, Room }
import ./vector { Vector }

// A bend, from where it starts to where it ends. It turns right if `turn` is positive.
pub data Arc { from: Vector, to: Vector, centre: Vector, radius: F64, turn: F64 }

fn cross(a: Vector, b: Vector) -> F64 { a.x * b.y - a.y * b.x }

fn unit(a: Vector) -> Vector {
  if a.length() > 0.0 { a * (1.0 / a.length()) } else { Vector { x: 1.0 } }
}

fn right_of(a: Vector) -> Vector { Vector { x: -a.y, y: a.x } }

// The corners once the take-up straight has moved this far to its right.
pub fn corners(route: Loop, slide: F64) -> List<Vector> {
  var points = route.corners.map(it => Vector { x: F64(it.x), y: F64(it.y) })
  (from, to) = (route.take_up, (route.take_up + 1) % points.size)

  // If it has no length, it goes by the nearest straight before it that has.
  ways = (points[to..] + points[..to]).map(point => points[to] - point)
  way = ways.last_where(it => it.length() > 0.0) else Vector {}
  shift = right_of(unit(way)) * slide
  points[from] += shift
  points[to] += shift
  points
}

// The corners that are drawn in the same spot as the next.
pub fn doubled_corners(route: Loop) -> List<Int> {
  points = corners(route, 0.0)
  var doubled = List<Int>()
  for i, point in points {
    if (points[(i + 1) % points.size] - point).length() == 0.0 { doubled.push(i) }
  }

  doubled
}

// Two bends on too short a side give way in proportion, but if the neighbour took less than that,
// this one gets the room that's left, up to what it wants.
fn room_on(side: Vector, wanted: F64, neighbour_wanted: F64, neighbour_took: F64) -> F64 {
  both = wanted + neighbour_wanted
  if both <= side.length() { return wanted }
  min(max(side.length() * wanted / both, side.length() - neighbour_took), wanted)
}

// The bend at each corner.
pub fn arcs(route: Loop, slide: F64) -> List<Arc> {
  points = corners(route, slide)
  count = points.size
  sides = List.filled_by(count, i => points[(i + 1) % count] - points[i])
  turns = List.filled_by(count, i => {
    before = sides[(i + count - 1) % count]
    cross(before, sides[i]).atan2(before.dot(sides[i]))
  })

  // No bend takes more than the whole of a side.
  wanted = List.filled_by(
    count,
    i => min(
      F64(route.corners[i].radius) * (turns[i].abs() / 2.0).tan(),
      min(sides[(i + count - 1) % count].length(), sides[i].length()),
    ),
  )

  // Each bend answers what its neighbours took, until that has gone all round the loop and back.
  var setbacks = copy wanted
  for _ in 0..2 * count {
    answers = List.filled_by(count, i => {
      (before, after) = ((i + count - 1) % count, (i + 1) % count)
      min(
        room_on(sides[before], wanted[i], wanted[before], setbacks[before]),
        room_on(sides[i], wanted[i], wanted[after], setbacks[after]),
      )
    })

    if answers == setbacks { break }
    setbacks = answers
  }

  List.filled_by(count, i => {
    (before, setback) = ((i + count - 1) % count, setbacks[i])
    radius = if turns[i] == 0.0 { 0.0 } else { setback / (turns[i].abs() / 2.0).tan() }
    from = points[i] - unit(sides[before]) * setback
    centre = from + right_of(unit(sides[before])) * radius.copysign(turns[i])
    Arc { from, to: points[i] + unit(sides[i]) * setback, centre, radius, turn: turns[i] }
  })
}

pub fn length(bends: [Arc]) -> F64 {
  var total = 0.0
  for i, bend in bends {
    total += bend.radius * bend.turn.abs() + (bends[(i + 1) % bends.size].from - bend.to).length()
  }

  total
}

fn whole_links(route: Loop, link: F64, slide: F64) -> F64 {
  (length(arcs(route, slide)) / link).floor()
}

// The least slide to one side, in whole millimetres, that takes the loop past a whole number of
// links, and keeps it past for `lasting` more of the frame's 250. The side is 1 for right, or -1.
pub fn least_slide_to(side: F64, route: Loop, link: F64, lasting: Int = 0) -> Int? {
  drawn = whole_links(route, link, 0.0)
  for slide in 1..=250 {
    var at = slide
    while whole_links(route, link, side * F64(at)) != drawn {
      if at == min(slide + lasting, 250) { return slide }
      at += 1
    }
  }

  none
}

pub fn least_slide(route: Loop, link: F64, lasting: Int = 0) -> Int? {
  [1.0, -1.0].filter_map(side => least_slide_to(side, route, link, lasting: lasting)).min()
}

// The shortest slide to one side that gives whole links, found a decimal place at a time. It's none
// if that lasts too briefly for the rules to be sure of finding it.
pub fn sure_slide_to(side: F64, route: Loop, link: F64) -> F64? {
  past = try least_slide_to(side, route, link)
  if least_slide_to(side, route, link, lasting: 4) != some(past) { return none }
  drawn = whole_links(route, link, 0.0)
  var slide = side * F64(past - 1)
  for stride in [1e-1, 1e-2, 1e-3, 1e-4, 1e-5, 1e-6, 1e-7, 1e-8] {
    while whole_links(route, link, slide + side * stride) == drawn { slide += side * stride }
  }

  slide
}

// How far apart the model's places are. Every second one should have a mark.
pub const place_gap = 5

pub data Place { at: Vector, right: Vector }

fn turned(a: Vector, angle: F64) -> Vector { a * angle.cos() + right_of(a) * angle.sin() }

// Walks once round the centre line, from the start of the first bend.
pub fn places(bends: [Arc]) -> List<Place> {
  var found = List<Place>(), start = 0.0
  for i, bend in bends {
    straight = bends[(i + 1) % bends.size].from - bend.to
    curve = bend.radius * bend.turn.abs()
    end = start + curve + straight.length()
    while F64(found.size * place_gap) < end {
      along = F64(found.size * place_gap) - start
      found.push(
        if along < curve {
          outward = turned(unit(bend.from - bend.centre), bend.turn * along / curve)
          Place { at: bend.centre + outward * bend.radius, right: outward * -bend.turn.sign() }
        } else {
          Place { at: bend.to + unit(straight) * (along - curve), right: right_of(unit(straight)) }
        }
      )
    }

    start = end
  }

  found
}

// The exact distance from a point to the centre line.
pub fn distance(bends: [Arc], point: Vector) -> F64 {
  var least = 1e9
  for i, bend in bends {
    straight = bends[(i + 1) % bends.size].from - bend.to
    along = (point - bend.to).dot(unit(straight)).clamp(0.0, straight.length())
    least = min(least, (point - bend.to - unit(straight) * along).length())

    spoke = point - bend.centre
    if cross(bend.from - bend.centre, spoke) * bend.turn > 0.0
        and cross(spoke, bend.to - bend.centre) * bend.turn > 0.0 {
      least = min(least, (spoke.length() - bend.radius).abs())
    }
  }

  least
}

// Whether an edge of a belt this wide runs over the belt. It needs no idea of where a stretch ends.
pub fn runs_over_itself(bends: [Arc], ring: [Place], width: F64) -> Bool {
  ring.any(
    place => [width / 2.0, -width / 2.0].any(
      side => distance(bends, place.at + place.right * side) < width / 2.0 - 0.01
    )
  )
}

pub fn distance_from_pillar(pillar: Pillar, point: Vector) -> F64 {
  (offset, half) = (point - Vector { x: F64(pillar.x), y: F64(pillar.y) }, F64(pillar.size) / 2.0)
  if pillar.is_round { return offset.length() - half }
  Vector { x: max(offset.x.abs() - half, 0.0), y: max(offset.y.abs() - half, 0.0) }.length()
}

// An upright rectangle, by its north-west and south-east corners.
pub data Patch { from: Vector, to: Vector }

fn patch(west: F64, north: F64, width: F64, depth: F64) -> Patch {
  Patch { from: Vector { x: west, y: north }, to: Vector { x: west + width, y: north + depth } }
}

pub fn landing(door: Door, room: Room) -> Patch {
  (start, width) = (F64(door.position) - F64(door.width) / 2.0, F64(door.width))
  match door.wall {
    :north => patch(start, 0.0, width, 900.0)
    :south => patch(start, F64(room.depth) - 900.0, width, 900.0)
    :west => patch(0.0, start, 900.0, width)
    :east => patch(F64(room.width) - 900.0, start, 900.0, width)
  }
}

pub fn kitchen_floor(kitchen: Kitchen) -> Patch {
  patch(F64(kitchen.x), F64(kitchen.y), F64(kitchen.width), F64(kitchen.depth))
}

pub fn Patch.distance(self, point: Vector) -> F64 {
  (point - Vector { x: point.x.clamp(@from.x, @to.x), y: point.y.clamp(@from.y, @to.y) }).length()
}

fn Patch.overlaps(self, other: Patch) -> Bool {
  max(@from.x, other.from.x) < min(@to.x, other.to.x)
    and max(@from.y, other.from.y) < min(@to.y, other.to.y)
}

// Whether the kitchen or a pillar is on it.
pub fn Patch.is_built_on(self, room: Room) -> Bool {
  @overlaps(kitchen_floor(room.kitchen)) or room.pillars.any(pillar => {
    (x, y, size) = (F64(pillar.x), F64(pillar.y), F64(pillar.size))
    if pillar.is_round { return @distance(Vector { x, y }) < size / 2.0 }
    @overlaps(patch(x - size / 2.0, y - size / 2.0, size, size))
  })
}

// These two are negative for a point that's outside.
pub fn depth_in_room(room: Room, point: Vector) -> F64 {
  min(min(point.x, F64(room.width) - point.x), min(point.y, F64(room.depth) - point.y))
}

pub fn depth_in_kitchen(kitchen: Kitchen, point: Vector) -> F64 {
  (x, y) = (point.x - F64(kitchen.x), point.y - F64(kitchen.y))
  min(min(x, F64(kitchen.width) - x), min(y, F64(kitchen.depth) - y))
}

// How many times the loop goes clockwise round a point, as seen from above.
pub fn windings(ring: [Place], point: Vector) -> Int {
  var count = 0
  for i, place in ring {
    (a, b) = (place.at - point, ring[(i + 1) % ring.size].at - point)
    if a.y <= 0.0 < b.y and cross(a, b) > 0.0 { count += 1 }
    if b.y <= 0.0 < a.y and cross(a, b) < 0.0 { count -= 1 }
  }

  count
}

// For each place, the length of the unbroken stretch round it that's at least `depth` inside the
// kitchen, to within one place. It's 0 for a place that isn't.
pub fn passes(ring: [Place], kitchen: Kitchen, depth: F64) -> List<Int> {
  inside = ring.map(place => depth_in_kitchen(kitchen, place.at) >= depth)
  outside = inside.find(false) else return List.filled(ring.size, ring.size * place_gap)
  var lengths = List.filled(ring.size, 0), stretch = List<Int>()
  for onward in 1..=ring.size {
    place = (outside + onward) % ring.size
    if inside[place] {
      stretch.push(place)
    } else {
      for passed in stretch { lengths[passed] = stretch.size * place_gap }
      stretch.clear()
    }
  }

  lengths
}

// How far a plate at this place has ridden since it was last in a pass that's at least this long.
pub fn ridden(passes: [Int], place: Int, is_forward: Bool, least: Int) -> Int? {
  for steps in 0..passes.size {
    at = (if is_forward { place - steps } else { place + steps }).floor_mod(passes.size)
    if passes[at] >= least { return steps * place_gap }
  }

  none
}

// The floor is sampled in the middle of square tiles this wide.
const tile = 20

// No place is further than this from the middle of its tile.
pub const tile_reach = 14.15

// `clearance` is the distance to the nearest thing that a walker mustn't overlap.
pub data Tile { at: Vector, clearance: F64 }

pub fn tiles(room: Room, bends: [Arc], counter_edge: F64, diners: [Vector]) -> List<List<Tile>> {
  kitchen = kitchen_floor(room.kitchen)
  List.filled_by(room.depth / tile, row => List.filled_by(room.width / tile, column => {
    at = Vector { x: F64(column * tile + tile / 2), y: F64(row * tile + tile / 2) }
    var clearance = min(depth_in_room(room, at), kitchen.distance(at))
    for pillar in room.pillars { clearance = min(clearance, distance_from_pillar(pillar, at)) }
    for diner in diners { clearance = min(clearance, (at - diner).length() - 250.0) }
    Tile { at, clearance: min(clearance, distance(bends, at) - counter_edge) }
  }))
}

// The tiles that a walker of this radius can get to, if it starts within `slack` of a landing.
pub fn walk(floor: [List<Tile>], landings: [Patch], radius: F64, slack: F64) -> List<Vector> {
  var waiting = List<(Int, Int)>(), visited = List<Vector>()
  for y, row in floor {
    for x, it in row {
      if landings.any(landing => landing.distance(it.at) <= slack) { waiting.push((x, y)) }
    }
  }

  var is_seen = floor.map(row => List.filled(row.size, false))
  while waiting.pop() is some((x, y)) {
    if is_seen[y][x] or floor[y][x].clearance < radius { continue }
    is_seen[y][x] = true
    visited.push(floor[y][x].at)
    waiting.extend([(x - 1, y), (x + 1, y), (x, y - 1), (x, y + 1)])
  }

  visited
}

// How many links behind the marked plate each one rides, if they can't be closer than `pitch`.
pub fn plates(belt: Belt, links: Int, pitch: Int) -> List<Int> {
  var count = 0
  while (count + 1) * pitch <= links and (belt.is_filled or count < belt.plates_wanted) {
    count += 1
  }

  List.filled_by(count, k => {
    if belt.is_filled { return k * pitch }
    (F64(k * links) / F64(count)).floor().to_int() else panic("it's no number")
  })
}
