// Which diners can be walked to from a door, by an aisle as wide as the owner asks for.
//
// A walker is followed from node to node of a grid. Any place is within 22 mm of a node, so where a
// walker 50 mm wider could go, this one finds a way beside it.
import ./geometry { Point, Shape }
import ./grid { Course, Flood, columns, pitch }
import ./landings { Landing }
import ./plan { Plan, Room }
import ./seating { Spot, counter_edge, diner_radius }

// How near a walker has to get to a diner.
const arms_length = 150

// A walker keeps this far from everything at a node, so that it's clear between the nodes too, and
// of the counter between its marks.
const leeway = 2

// A walker starts outside the loop, so it can't get to the belt without meeting the counter.
pub fn course(plan: Plan, belt: [Point], stools: [Spot]) -> Course {
  (room, edge) = (plan.room, counter_edge(plan))
  var obstacles = belt.map(mark => Shape { core: mark.box(), rounding: edge })
  obstacles += stools.map(spot => Shape { core: spot.stool.box(), rounding: diner_radius })
  obstacles += room.pillars.map(pillar => pillar.shape())
  obstacles.push(Shape { core: room.kitchen.box() })
  Course { floor: room.floor(), obstacles, radius: (room.aisle + 1) / 2 + leeway }
}

// Everywhere that a walker's centre can get to from a landing.
pub fn explore(course: Course, room: Room) -> Flood {
  var flood = Flood(course.open_nodes())
  for door in room.doors { enter(edit flood, Landing(door, room), course) }
  flood
}

// There may be room for a walker only at a landing's very edge, so nodes just beyond it are tried.
fn enter(edit flood: Flood, landing: Landing, course: Course) {
  box = landing.shape().core
  for row in max(box.top, 0) / pitch..=box.bottom.ceil_div(pitch) {
    for column in max(box.left, 0) / pitch..=min(box.right.ceil_div(pitch), columns - 1) {
      node = row * columns + column
      if flood.could_gain(node) and is_first_step(grid.point(node), landing, course) {
        flood.start_at(node)
      }
    }
  }
}

// Whether a walker can stand on the landing, within a step of this point.
pub fn is_first_step(to: Point, landing: Landing, course: Course) -> Bool {
  from = landing.nearest(to)
  (to.x - from.x).abs() <= 16 and (to.y - from.y).abs() <= 16 and course.is_open(from)
}

pub fn gets_to(flood: Flood, spot: Spot, room: Room) -> Bool {
  flood.comes_within(room.aisle / 2 + arms_length + diner_radius, spot.stool)
}

pub data Access {
  reached: List<Spot>,
  cut_off: List<Spot> = [],
  walkable: List<(Point, Point)> = [],  // Lines, a pitch apart, that a walker's centre can get to.
}

// With no door, nothing is checked.
pub fn Access.new(plan: Plan, belt: [Point], stools: [Spot]) -> Access {
  if plan.room.doors.is_empty() { return Access { reached: stools } }
  flood = explore(course(plan, belt, stools), plan.room)
  var access = Access { reached: [], walkable: flood.runs() }
  for spot in stools {
    if gets_to(flood, spot, plan.room) {
      access.reached.push(spot)
    } else {
      access.cut_off.push(spot)
    }
  }

  access
}
