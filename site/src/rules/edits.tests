import ./comparison { checked_survey }
import ./helpers { ell_route, oblong, route_through }
import ./model
import ./plan { Kitchen, RoomSide, Wall }
import ./survey { Survey }

fn after_moving(part: Part, x: F64, y: F64) -> Plan {
  var plan = oblong()
  move_part(edit plan, part, Vector { x, y }, 50)
  plan
}

fn places(route: Loop) -> List<(Int, Int)> { route.corners.map(it => (Int(it.x), Int(it.y))) }

test "a corner lands on the grid, and stops at the walls" {
  expect places(after_moving(:corner(1), 130.0, -20.0).route)[1] == (7150, 2000)
  expect places(after_moving(:corner(1), 90_000.0, -90_000.0).route)[1] == (10_000, 0)
}

test "a straight moves sideways with both of its corners" {
  moved = after_moving(:straight(1), 510.0, 900.0).route
  expect places(moved) == [(1000, 2000), (7500, 2000), (7500, 4000), (1000, 4000)]
}

test "a bend's centre follows the pointer, down to the least radius" {
  expect after_moving(:bend(1), -200.0, 200.0).route.corners[1].radius == 700
  expect after_moving(:bend(3), 200.0, 200.0).route.corners[3].radius == 500
  expect after_moving(:bend(1), 900.0, -900.0).route.corners[1].radius == 126
}

type Spot = Int where 0 <= it <= 12

// The corners are close together, so that most bends have less room than they ask for.
test "any bend follows the pointer, as far as there's room for it" (
  radius: Radius,
  more: [(Spot, Spot, Radius)],
  change: i8,
) {
  var plan = Plan {
    ..oblong(),
    route: route_through([(0, 0), (3000, 0), (3000, 900)], radius: radius),
  }

  for (x, y, asked) in more[..min(more.size, 4)] {
    plan.route.corners.push(Corner { x: x * 250, y: y * 250, radius: asked })
  }

  for index, bend in model.arcs(plan.route, 0.0) {
    // Such a bend has no centre to take hold of.
    if bend.radius < 1.0 or bend.turn.abs() < 1e-6 { continue }

    // The centre's distance from the corner is in proportion to the radius.
    spoke = bend.centre - Vector.of(plan.route.corners[index].point())
    wanted = bend.radius + F64(change) * 5.0
    var dragged = copy plan
    move_part(edit dragged, :bend(index), spoke * (wanted / bend.radius - 1.0), 1)

    var widest = copy plan.route
    widest.corners[index].radius = most_radius
    reachable = min(max(wanted, 126.0), model.arcs(widest, 0.0)[index].radius)
    expect model.arcs(dragged.route, 0.0)[index].radius.is_near(reachable, 1.5)
  }
}

test "the kitchen keeps its size when it's moved, and its place when it's stretched" {
  moved = after_moving(:kitchen, 9000.0, 300.0).room.kitchen
  expect moved == Kitchen { x: 8000, y: 0, width: 2000, depth: 6000 }
  stretched = after_moving(:kitchen_size, 9000.0, -9000.0).room.kitchen
  expect stretched == Kitchen { x: 0, y: 0, width: 10_000, depth: 500 }
}

test "a door moves only along its wall, and stops with all of its width in it" {
  (wall, moved_to, end) = each((Wall.north, 3150, 9549), (Wall.east, 2500, 5549))
  var plan = oblong()
  plan.room.doors = [Door { wall, position: 3000, width: 901 }]
  for (x, y, position) in [(130.0, -510.0, moved_to), (9e4, 9e4, end), (-9e4, -9e4, 451)] {
    move_part(edit plan, :door(0), Vector { x, y }, 50)
    expect plan.room.doors == [Door { wall, position, width: 901 }]
  }
}

test "a new corner leaves the loop as long as it was, and removing it undoes it" {
  route = oblong().route
  straight = each(0..4)
  split = with_corner_in(route, straight)
  expect chain.drawn_track(split).length().is_near(chain.drawn_track(route).length(), 1e-6)
  expect without_corner(split, straight + 1) == route
}

test "the best take-up is one that works" {
  var plan = Plan { ..oblong(), route: ell_route(0, take_up: 1) }
  plan.route.take_up = best_take_up(plan) else panic("none was found")
  expect Survey(plan).chain() is not none
}

type Index = Int where 0 <= it <= 7

type Change =
  | move(Part, i8, i8)
  | move_corner(Index, i8, i8)
  | split(Index)
  | remove(Index)
  | pillar
  | door(Door)
  | resize(RoomSide, RoomSide)

fn make_change(edit plan: Plan, change: Change) {
  count = plan.route.corners.size
  match change {
    :move(part, x, y) => if has_part(plan, part) {
      move_part(edit plan, part, Vector { x: F64(x), y: F64(y) } * 100.0, 50)
    }
    :move_corner(index, x, y) => make_change(edit plan, :move(:corner(index % count), x, y))
    :split(index) => if count < most_corners {
      plan.route = with_corner_in(plan.route, index % count)
    }
    :remove(index) => if count > 3 { plan.route = without_corner(plan.route, index % count) }
    :pillar => if plan.room.pillars.size < most_pillars { add_pillar(edit plan) }
    :door(door) => if plan.room.doors.size < most_doors {
      plan.room.doors.push(door)
      pull_indoors(edit plan)
    }
    :resize(width, depth) => {
      (plan.room.width, plan.room.depth) = (width, depth)
      pull_indoors(edit plan)
    }
  }
}

test "whatever is done to a plan, it stays in its room and is judged as the model says" (
  changes: [Change],
) {
  var plan = oblong()
  for change in changes { make_change(edit plan, change) }
  floor = plan.room.floor()
  expect plan.route.corners.all(corner => floor.has(corner.point()))
  expect plan.room.pillars.all(pillar => pillar.x <= floor.right and pillar.y <= floor.bottom)
  expect plan.room.kitchen.box().right <= floor.right
  expect plan.room.kitchen.box().bottom <= floor.bottom
  survey = checked_survey(plan)
  expect survey.faults.is_empty() == (survey.is_accepted())
}
