// The changes that the owner makes to a plan.
import json { Json }
import ./chain
import ./plan {
  Corner, Door, Loop, Pillar, Plan, Position, Radius, least_kitchen_side, most_corners, most_doors,
  most_pillars, most_radius,
}
import ./vector { Vector, whole }

// Something on the floor plan that can be taken hold of.
pub type Part is Json =
  | corner(Size)
  | bend(Size)
  | straight(Size)
  | pillar(Size)
  | door(Size)
  | kitchen
  | kitchen_size

pub fn has_part(plan: Plan, part: Part) -> Bool {
  match part {
    :corner(index) | :bend(index) | :straight(index) => index < plan.route.corners.size
    :pillar(index) => index < plan.room.pillars.size
    :door(index) => index < plan.room.doors.size
    :kitchen | :kitchen_size => true
  }
}

// Brings back whatever is beyond the walls, where it couldn't be seen or reached.
pub fn pull_indoors(edit plan: Plan) {
  // Every door lies wholly within its wall.
  claim every door in plan.room.doors {
    length = if door.wall is :north | :south { plan.room.width } else { plan.room.depth }
    door.width <= 2 * door.position <= 2 * length - door.width
  }

  (width, depth) = (plan.room.width, plan.room.depth)
  for edit corner in plan.route.corners {
    (corner.x, corner.y) = (min(corner.x, width), min(corner.y, depth))
  }

  for edit pillar in plan.room.pillars {
    (pillar.x, pillar.y) = (min(pillar.x, width), min(pillar.y, depth))
  }

  edit kitchen = plan.room.kitchen
  (kitchen.width, kitchen.depth) = (min(kitchen.width, width), min(kitchen.depth, depth))
  kitchen.x = min(kitchen.x, width - kitchen.width)
  kitchen.y = min(kitchen.y, depth - kitchen.depth)

  plan.room.doors = plan.room.doors.map(door => within_wall(door, plan.room.wall_length(door.wall)))
}

fn within_wall(door: Door, length: Int) -> Door {
  half = (door.width + 1) / 2
  Door { ..door, position: door.position.clamp(half, length - half) }
}

// Moves a part, to the nearest multiple of `grid`.
pub fn move_part(edit plan: Plan, part: Part, offset: Vector, grid: Int) {
  match part {
    :corner(index) => move_corner(edit plan.route.corners[index], offset, grid)
    :bend(index) => move_bend_centre(edit plan, index, offset, min(grid, 10))
    :straight(index) => move_straight(edit plan.route, index, offset, grid)
    :pillar(index) => {
      edit pillar = plan.room.pillars[index]
      (pillar.x, pillar.y) = (moved(pillar.x, offset.x, grid), moved(pillar.y, offset.y, grid))
    }
    :door(index) => {
      edit door = plan.room.doors[index]
      along = if door.wall.runs_across() { offset.x } else { offset.y }
      door.position = moved(door.position, along, grid)
    }
    :kitchen => {
      edit kitchen = plan.room.kitchen
      (kitchen.x, kitchen.y) = (moved(kitchen.x, offset.x, grid), moved(kitchen.y, offset.y, grid))
    }
    :kitchen_size => stretch_kitchen(edit plan, offset, grid)
  }

  pull_indoors(edit plan)
}

fn snapped(length: F64, grid: Int) -> Int { whole(length / F64(grid)) * grid }

fn moved(from: Int, offset: F64, grid: Int) -> Position {
  snapped(F64(from) + offset, grid).clamp(0, 20_000)
}

fn move_corner(edit corner: Corner, offset: Vector, grid: Int) {
  (corner.x, corner.y) = (moved(corner.x, offset.x, grid), moved(corner.y, offset.y, grid))
}

// A bend's centre stays on the line that halves its corner, so only movement along that counts.
fn move_bend_centre(edit plan: Plan, index: Size, offset: Vector, grid: Int) {
  bend = chain.drawn_track(plan.route).legs[index].bend
  inward = Vector.toward(bend.heading + bend.turn / 2.0).turned_right() * bend.turn.sign()
  radius = snapped(bend.radius + offset.dot(inward) * (bend.turn / 2.0).cos(), grid)
  wanted = radius.clamp(plan.belt.least_radius(), most_radius)
  plan.route.corners[index].radius = radius_to_ask(plan.route, index, wanted)
}

// A bend that's crowded by its neighbours gets less than it asks for. This finds, by halving, the
// least that it can ask for to get what's wanted, or else all that there's room for.
fn radius_to_ask(route: Loop, index: Size, wanted: Radius) -> Radius {
  enough = min(F64(wanted), radius_given(route, index, most_radius)) - 1e-6
  var low: Int = wanted, high = most_radius
  while low < high {
    middle = (low + high) / 2
    if radius_given(route, index, middle) < enough { low = middle + 1 } else { high = middle }
  }

  low
}

fn radius_given(route: Loop, index: Size, asked: Radius) -> F64 {
  var trial = copy route
  trial.corners[index].radius = asked
  chain.drawn_track(trial).legs[index].bend.radius
}

// A straight only moves sideways, which keeps square corners square.
fn move_straight(edit route: Loop, index: Size, offset: Vector, grid: Int) {
  next = route.after(index)
  along = Vector.of(route.corners[next].point()) - Vector.of(route.corners[index].point())
  sideways = Vector.toward(along.heading()).turned_right()
  shift = sideways * F64(snapped(offset.dot(sideways), grid))
  move_corner(edit route.corners[index], shift, 1)
  move_corner(edit route.corners[next], shift, 1)
}

fn stretch_kitchen(edit plan: Plan, offset: Vector, grid: Int) {
  (width, depth) = (plan.room.width, plan.room.depth)
  edit kitchen = plan.room.kitchen
  kitchen.width =
    max(min(moved(kitchen.width, offset.x, grid), width - kitchen.x), least_kitchen_side)
  kitchen.depth =
    max(min(moved(kitchen.depth, offset.y, grid), depth - kitchen.y), least_kitchen_side)
}

// Puts a corner in the middle of a straight, where it changes nothing until it's moved.
pub fn with_corner_in(route: Loop, straight: Size) -> Loop {
  require straight < route.corners.size < most_corners
  claim result.corners.size == route.corners.size + 1
  claim result.corners[result.take_up] == route.corners[route.take_up]

  leg = chain.drawn_track(route).legs[straight]
  middle = leg.pose(leg.bend.length() + leg.straight / 2.0).at
  radius = max(route.corners[straight].radius, route.corners[route.after(straight)].radius)
  var corners = copy route.corners
  corners.insert(straight + 1, Corner {
    x: moved(0, middle.x, 1),
    y: moved(0, middle.y, 1),
    radius,
  })

  Loop {
    corners,
    take_up: if route.take_up > straight { route.take_up + 1 } else { route.take_up },
  }
}

// The corner's two straights become one, which is the take-up if either of them was.
pub fn without_corner(route: Loop, corner: Size) -> Loop {
  require 3 < route.corners.size, corner < route.corners.size
  claim result.corners == route.corners[..corner] + route.corners[corner + 1..]
  claim route.take_up == corner or result.corners[result.take_up] == route.corners[route.take_up]

  var corners = copy route.corners
  _ = corners.remove(corner)
  take_up = if route.take_up < corner { route.take_up } else { route.take_up - 1 }
  Loop { corners, take_up: if take_up < 0 { corners.size - 1 } else { take_up } }
}

// New pillars step away from the middle of the room, so that none hides another.
pub fn add_pillar(edit plan: Plan) {
  require plan.room.pillars.size < most_pillars

  var x = plan.room.width / 100 * 50, y = plan.room.depth / 100 * 50
  while plan.room.pillars.any(pillar => (pillar.x - x).abs() < 300 and (pillar.y - y).abs() < 300) {
    x += 300
  }

  plan.room.pillars.push(Pillar { x: min(x, plan.room.width), y, size: 400 })
}

pub fn add_door(edit plan: Plan) {
  require plan.room.doors.size < most_doors

  plan.room.doors.push(Door { wall: :south, position: plan.room.width / 2 })
}

spec fn can_take_up(plan: Plan, straight: Size) -> Bool {
  require straight < plan.route.corners.size

  not chain.closings(Loop { ..plan.route, take_up: straight }, plan.belt.link).is_empty()
}

// The straight that would take up the slack with the least slide.
pub fn best_take_up(plan: Plan) -> Size? {
  claim if result is some(straight) {
    straight < plan.route.corners.size and can_take_up(plan, straight)
  }

  claim if result is none {
    every straight in 0..plan.route.corners.size { not can_take_up(plan, straight) }
  }

  var route = copy plan.route, slides = List<(Size, F64)>()
  for take_up in 0..plan.route.corners.size {
    invariant if slides.is_empty() {
      every tried in 0..take_up { not can_take_up(plan, tried) }
    }

    route.take_up = take_up
    closings = chain.closings(route, plan.belt.link)
    closed = closings.first() else continue
    slides.push((take_up, closed.slide.abs()))
  }

  slides.min_by(((_, slide)) => slide)?.0
}
