// Which diners can be walked to from a door, by an aisle as wide as the owner asks for.
//
// A walker is followed from node to node of a grid. Any place is within 22 mm of a node, so where a
// walker 50 mm wider could go, this one finds a way beside it.
import ./geometry { Point, Shape }
import ./grid { Course, Flood, Obstacle, columns, node_step }
import ./landings { Landing }
import ./plan { Plan, Room }
import ./seating { Spot, counter_edge, diner_radius }

// How near a walker has to get to a diner.
const arms_length = 150

// A walker keeps this far from everything at a node, so that it's clear between the nodes too, and
// of the counter between its marks.
const leeway = 2

// A walker starts outside the loop, so it can't get to the belt without meeting the counter.
fn counter_at(mark: Point, plan: Plan) -> Obstacle {
  Shape { core: mark.box(), rounding: counter_edge(plan) }
}

fn diner(spot: Spot) -> Obstacle { Shape { core: spot.stool.box(), rounding: diner_radius } }

pub spec fn is_course_of(course: Course, plan: Plan, belt: [Point], stools: [Spot]) -> Bool {
  (room, kitchen) = (plan.room, Shape { core: plan.room.kitchen.box() })
  course.floor == room.floor()
    and course.radius == room.aisle / 2 + leeway
    and course.obstacles.has(kitchen)
    and (every pillar in room.pillars { course.obstacles.has(pillar.shape()) })
    and (every mark in belt { course.obstacles.has(counter_at(mark, plan)) })
    and (every spot in stools { course.obstacles.has(diner(spot)) })
    and (every shape in course.obstacles {
      shape == kitchen
        or (any pillar in room.pillars { shape == pillar.shape() })
        or (any mark in belt { shape == counter_at(mark, plan) })
        or (any spot in stools { shape == diner(spot) })
    })
}

fn course_of(plan: Plan, belt: [Point], stools: [Spot]) -> Course {
  claim is_course_of(result, plan, belt, stools)

  room = plan.room
  var obstacles: List<Obstacle> = [Shape { core: room.kitchen.box() }]
  for pillar in room.pillars { obstacles.push(pillar.shape()) }
  for mark in belt { obstacles.push(counter_at(mark, plan)) }
  for spot in stools { obstacles.push(diner(spot)) }
  Course { floor: room.floor(), obstacles, radius: room.aisle / 2 + leeway }
}

pub spec fn is_entrance(node: Int, course: Course, room: Room) -> Bool {
  require 0 <= node < columns * columns

  any door in room.doors { is_first_step(grid.point(node), Landing(door, room), course) }
}

// The flood is of this course, and has started from every entrance and from nowhere else.
pub spec fn is_explored(flood: Flood, course: Course, room: Room) -> Bool {
  flood.open.size == (course.floor.bottom / node_step + 1) * columns
    and (every node, is_open in flood.open {
      is_open == course.is_open(grid.point(node))
        and (not flood.is_start(node) or is_entrance(node, course, room))
        and (not (is_open and is_entrance(node, course, room)) or flood.has(node))
    })
}

// Everywhere that a walker's centre can get to from a landing.
fn explore(course: Course, room: Room) -> Flood {
  claim is_explored(result, course, room)

  var flood = Flood(course.open_nodes())
  spec open = flood.open
  for done, door in room.doors {
    invariant every node in 0..open.size {
      not flood.is_start(node) or is_entrance(node, course, room)
    }

    invariant every i in 0..done {
      has_entered(flood, open.size, Landing(room.doors[i], room), course)
    }

    enter(edit flood, Landing(door, room), course)
  }

  flood
}

spec fn has_entered(flood: Flood, before: Int, landing: Landing, course: Course) -> Bool {
  every node in 0..min(before, flood.open.size) {
    flood.has(node) or not flood.open[node] or not is_first_step(grid.point(node), landing, course)
  }
}

spec fn has_entered_only(flood: Flood, earlier: Flood, landing: Landing, course: Course) -> Bool {
  flood.open == earlier.open
    and (every node in 0..flood.open.size {
      (flood.has(node) or not earlier.has(node))
        and (not flood.is_start(node)
          or earlier.is_start(node)
          or is_first_step(grid.point(node), landing, course))
    })
}

// There may be room for a walker only at a landing's very edge, so nodes just beyond it are tried.
fn enter(edit flood: Flood, landing: Landing, course: Course) {
  claim has_entered(flood, flood.open.size, landing, course)
  claim has_entered_only(flood, old flood, landing, course)

  box = landing.shape().core
  (west, east) = (max(box.left, 0) / node_step, min(box.right / node_step + 2, columns))
  for row in max(box.top, 0) / node_step..box.bottom / node_step + 2 {
    invariant has_entered(flood, row * columns, landing, course)
    invariant has_entered_only(flood, old flood, landing, course)

    for node in row * columns + west..row * columns + east {
      invariant has_entered(flood, node, landing, course)

      if flood.could_gain(node) and is_first_step(grid.point(node), landing, course) {
        flood.start_at(node)
      }
    }
  }
}

// Whether a walker can stand on the landing, within a step of this point.
pub fn is_first_step(to: Point, landing: Landing, course: Course) -> Bool {
  from = landing.nearest(to)
  (to.x - from.x).abs() <= 16 and (to.y - from.y).abs() <= 16 and course.is_open(from)
}

pub spec fn comes_near(flood: Flood, spot: Spot, room: Room) -> Bool {
  any node in 0..flood.open.size {
    flood.has(node)
      and grid.is_within(room.aisle / 2 + arms_length + diner_radius, grid.point(node), spot.stool)
  }
}

fn gets_to(flood: Flood, spot: Spot, room: Room) -> Bool {
  claim result == comes_near(flood, spot, room)

  flood.node_within(room.aisle / 2 + arms_length + diner_radius, spot.stool) is not none
}

pub spec fn divides(flood: Flood, reached: [Spot], cut_off: [Spot], room: Room) -> Bool {
  (every spot in reached { comes_near(flood, spot, room) })
    and (every spot in cut_off { not comes_near(flood, spot, room) })
}

// Each stool is reached or else cut off. With no door, nothing is checked.
pub spec fn are_sorted_out(
  reached: [Spot],
  cut_off: [Spot],
  plan: Plan,
  belt: [Point],
  stools: [Spot],
) -> Bool {
  is_permutation(reached + cut_off, stools)
    and if plan.room.doors.is_empty() {
      cut_off.is_empty()
    } else {
      any course: Course {
        any flood: Flood {
          is_course_of(course, plan, belt, stools)
            and is_explored(flood, course, plan.room)
            and divides(flood, reached, cut_off, plan.room)
        }
      }
    }
}

pub data Access {
  reached: List<Spot>,
  cut_off: List<Spot> = [],

  // Lines along the grid's rows, where a walker's centre can go.
  walkable: List<(Point, Point)> = [],
}

pub fn Access.new(plan: Plan, belt: [Point], stools: [Spot]) -> Access {
  claim are_sorted_out(result.reached, result.cut_off, plan, belt, stools)

  if plan.room.doors.is_empty() { return Access { reached: stools } }
  course = course_of(plan, belt, stools)
  flood = explore(course, plan.room)
  var access = Access { reached: [], walkable: flood.runs() }
  for done, spot in stools {
    invariant is_permutation(access.reached + access.cut_off, stools[..done])
    invariant divides(flood, access.reached, access.cut_off, plan.room)

    if gets_to(flood, spot, plan.room) {
      access.reached.push(spot)
    } else {
      access.cut_off.push(spot)
    }
  }

  access
}

pub proof fn order_is_ignored(
  reached: [Spot],
  sorted: [Spot],
  cut_off: [Spot],
  plan: Plan,
  belt: [Point],
  stools: [Spot],
) {
  require is_permutation(sorted, reached), are_sorted_out(reached, cut_off, plan, belt, stools)
  claim are_sorted_out(sorted, cut_off, plan, belt, stools)
}
