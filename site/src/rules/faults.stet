// The reasons that a layout is rejected.
import ./belt { Belt }
import ./geometry { Point, are_apart }
import ./landings { Landing }
import ./marks { Marks, mark_step }
import ./plan { Door, Kitchen, Loop, Plan, Room }
import ./seating { counter_edge }
import ./track { Bend, Track }

pub type Fault =
  | cannot_close
  | same_spot(corner: Size)  // As the next corner.
  | too_tight(corner: Size)
  | crosses_itself(at: Point)
  | hits_pillar(pillar: Size)
  | hits_wall(at: Point)
  | misses_kitchen
  | grazes_kitchen
  | door_blocked(door: Size)

// A bend's radius in whole millimetres. A corner that doesn't turn has none.
pub fn whole_radius(bend: Bend) -> Int? {
  claim if bend.turn.abs() >= 1e-6 { result is not none }

  // It's rounded down, so that no bend is taken for wider than it is.
  claim if result is some(whole) and 0.0 <= bend.radius <= 10_000.0 {
    F64(whole) - 1e-5 <= bend.radius < F64(whole) + 1.0
  }

  if bend.is_straight() { none } else { (bend.radius + 1e-6).floor().to_int_clamped(0) }
}

pub fn bend_radii(track: Track) -> List<Int?> { track.legs.map(leg => whole_radius(leg.bend)) }

pub spec fn can_bend(radii: [Int?], belt: Belt) -> Bool {
  every bend in radii {
    if bend is some(radius) { radius >= belt.least_radius() }
  }
}

pub spec fn has_corners_apart(route: Loop) -> Bool {
  every corner in 0..route.corners.size { not route.is_doubled(corner) }
}

// The corner really has this fault. One that has a twin has no bend to call too tight.
pub spec fn is_bad_corner(fault: Fault, route: Loop, radii: [Int?], belt: Belt) -> Bool {
  match fault {
    :same_spot(corner) => corner < route.corners.size and route.is_doubled(corner)
    :too_tight(corner) => corner < radii.size
      and radii[corner] is some(radius)
      and radius < belt.least_radius()
      and route.twin(corner) is none
    else => false
  }
}

pub fn bad_corners(route: Loop, radii: [Int?], belt: Belt) -> List<Fault> {
  require radii.size == route.corners.size
  claim result.is_empty() == (has_corners_apart(route) and can_bend(radii, belt))
  claim every fault in result { is_bad_corner(fault, route, radii, belt) }

  var faults = List<Fault>()
  for corner in 0..route.corners.size {
    if route.is_doubled(corner) { faults.push(:same_spot(corner)) }
  }

  for corner, bend in radii {
    if bend is some(radius) and radius < belt.least_radius() and route.twin(corner) is none {
      faults.push(:too_tight(corner))
    }
  }

  faults
}

// The belt overlaps itself at two marks that are at least `along` apart, whichever way round the
// loop that's measured.
pub spec fn overlaps(points: [Point], belt: Belt, along: Int) -> Bool {
  any first in 0..points.size {
    any second in first..points.size {
      along <= (second - first) * mark_step
        and along <= (points.size - (second - first)) * mark_step
        and not are_apart(points[first], points[second], belt.width())
    }
  }
}

// Two different stretches of the belt overlap somewhere. Marks are on different stretches once
// they're three of the least radius apart, to within a mark. This mustn't call `same_stretch`, or a
// slip there would change the rule along with the code.
pub spec fn crosses_itself(points: [Point], belt: Belt) -> Bool {
  overlaps(points, belt, 3 * belt.least_radius() - (mark_step - 1))
}

// The belt is clear of itself, the pillars and the walls.
pub spec fn is_clear(points: [Point], room: Room, belt: Belt) -> Bool {
  not crosses_itself(points, belt)
    and (every pillar in room.pillars {
      every point in points { not pillar.shape().is_hit_by(point, belt.half_width()) }
    })
    and (every point in points { room.floor().holds(point, belt.half_width()) })
}

// The belt really has this fault, at the pillar or the wall that's named.
pub spec fn is_collision(fault: Fault, points: [Point], room: Room, belt: Belt) -> Bool {
  match fault {
    :crosses_itself(_) => crosses_itself(points, belt)
    :hits_pillar(index) => index < room.pillars.size
      and (any point in points {
        room.pillars[index].shape().is_hit_by(point, belt.half_width())
      })
    :hits_wall(at) => points.has(at) and not room.floor().holds(at, belt.half_width())
    else => false
  }
}

pub fn collisions(marks: Marks, room: Room, belt: Belt) -> List<Fault> {
  claim result.is_empty() == is_clear(marks.points, room, belt)
  claim every fault in result { is_collision(fault, marks.points, room, belt) }

  var faults = pillar_hits(marks, room, belt)
  if crossing(marks, belt) is some(at) { faults.push(:crosses_itself(at)) }
  if marks.points.first_where(point => not room.floor().holds(point, belt.half_width()))
      is some(at) {
    faults.push(:hits_wall(at))
  }

  faults
}

fn pillar_hits(marks: Marks, room: Room, belt: Belt) -> List<Fault> {
  claim result.is_empty() == (every pillar in room.pillars {
    every point in marks.points { not pillar.shape().is_hit_by(point, belt.half_width()) }
  })

  claim every fault in result { is_collision(fault, marks.points, room, belt) }

  var faults = List<Fault>()
  for index, pillar in room.pillars {
    if marks.hit(pillar.shape(), belt.half_width()) is not none { faults.push(:hits_pillar(index)) }
  }

  faults
}

// Marks this near along the belt are the same stretch of it. It's a little under half of the
// tightest circle, which is the soonest that the belt could come back toward itself.
fn same_stretch(belt: Belt) -> Int { 3 * belt.least_radius() / mark_step }

fn crossing(marks: Marks, belt: Belt) -> Point? {
  claim (result is not none) == crosses_itself(marks.points, belt)

  // However the rule tells stretches apart, no curl is too small to be noticed, since a belt has to
  // turn through half a circle to come back at all.
  claim if overlaps(marks.points, belt, belt.least_radius() * 314 / 100) { result is not none }

  // Nor is a plain bend taken for a crossing. On the tightest, marks overlap for under two radii.
  claim if result is not none { overlaps(marks.points, belt, 2 * belt.least_radius()) }

  (count, stretch) = (marks.points.size, same_stretch(belt))
  for first, point in marks.points {
    last = min(first + count - stretch + 1, count)
    if marks.first_hit(point.shape(), belt.width(), first + stretch, last) is some(second) {
      other = marks.points[second]
      return Point { x: (point.x + other.x) / 2, y: (point.y + other.y) / 2 }
    }
  }

  none
}

// The chefs have nowhere to load the belt, and it really does miss the kitchen, or only graze it.
pub spec fn is_kitchen_fault(
  fault: Fault,
  can_load: [Bool],
  points: [Point],
  kitchen: Kitchen,
) -> Bool {
  not can_load.has(true) and match fault {
    :misses_kitchen => every point in points { not kitchen.box().has(point) }
    :grazes_kitchen => any point in points { kitchen.box().has(point) }
    else => false
  }
}

pub fn kitchen_fault(can_load: [Bool], points: [Point], kitchen: Kitchen) -> Fault? {
  claim (result is none) == can_load.has(true)
  claim if result is some(fault) { is_kitchen_fault(fault, can_load, points, kitchen) }

  if can_load.has(true) { return none }
  if points.any(point => kitchen.box().has(point)) { :grazes_kitchen } else { :misses_kitchen }
}

// The belt is within the counter's edge, so one distance does for both.
pub spec fn is_blocked(door: Door, points: [Point], plan: Plan) -> Bool {
  landing = Landing(door, plan.room)
  landing.overlaps_kitchen(plan.room.kitchen)
    or (any pillar in plan.room.pillars { landing.overlaps_pillar(pillar) })
    or (any point in points { landing.shape().is_hit_by(point, counter_edge(plan)) })
}

pub spec fn has_doors_clear(points: [Point], plan: Plan) -> Bool {
  every door in plan.room.doors { not is_blocked(door, points, plan) }
}

pub spec fn is_blocked_door(fault: Fault, points: [Point], plan: Plan) -> Bool {
  fault is :door_blocked(index)
    and index < plan.room.doors.size
    and is_blocked(plan.room.doors[index], points, plan)
}

pub fn blocked_doors(marks: Marks, plan: Plan) -> List<Fault> {
  claim result.is_empty() == has_doors_clear(marks.points, plan)
  claim every fault in result { is_blocked_door(fault, marks.points, plan) }

  var faults = List<Fault>()
  for index, door in plan.room.doors {
    landing = Landing(door, plan.room)
    if landing.overlaps_kitchen(plan.room.kitchen)
        or plan.room.pillars.any(pillar => landing.overlaps_pillar(pillar))
        or marks.hit(landing.shape(), counter_edge(plan)) is not none {
      faults.push(:door_blocked(index))
    }
  }

  faults
}
