import ./belt { Belt, PlateCount }
import ./plan { Corner, Door, Kitchen, Loop, Pillar, Plan, Room, Wall }

pub fn route_through(corners: [(Int, Int)], radius: Int = 500, take_up: Size = 0) -> Loop {
  Loop { corners: corners.map(((x, y)) => Corner { x, y, radius }), take_up }
}

// A loop of 6 m by 2 m, whose west end is in the kitchen. As drawn, it's 12 m of straights and one
// circle of 3,141.6 mm.
pub fn oblong() -> Plan {
  Plan {
    room: Room {
      width: 10_000,
      depth: 6000,
      kitchen: Kitchen { x: 0, y: 0, width: 2000, depth: 6000 },
    },
    route: route_through([(1000, 2000), (7000, 2000), (7000, 4000), (1000, 4000)], take_up: 3),
  }
}

// A loop of 6 m by 3 m, which is 17,141.6 mm as drawn. Its east straight takes up the slack, by
// sliding 10.8 mm west for 214 links, or else 29.2 mm east for 215.
pub fn box() -> Plan {
  Plan {
    room: Room {
      width: 10_000,
      depth: 8000,
      kitchen: Kitchen { x: 0, y: 0, width: 2000, depth: 8000 },
    },
    route: route_through([(1000, 2000), (7000, 2000), (7000, 5000), (1000, 5000)], take_up: 1),
    belt: Belt { plate: 150, gap: 8, link: 80.0 },
  }
}

// The box with a step in its south side. D–E is 600 mm long, which is too short for its two bends.
// F and G are `x` from the west wall, and F has its own radius.
pub fn stepped_box(x: Int, radius: Int) -> Plan {
  east_end = [(1000, 2000), (7000, 2000), (7000, 5000), (5000, 5000), (5000, 4400)]
  var route = route_through(east_end[..] + [(x, 4400), (x, 6000), (1000, 6000)], take_up: 7)
  route.corners[5].radius = radius
  Plan { ..box(), route }
}

// An L, which starts this far from the west and north walls. Its straight B–C is between a right
// bend and a left one, so it can't take up slack.
pub fn ell_route(inset: Int, take_up: Size = 0) -> Loop {
  north_side =
    [(0, 0), (3000, 0), (3000, 2000), (6000, 2000)].map(((x, y)) => (inset + x, inset + y))
  route_through(north_side + [(inset + 6000, 5000), (inset, 5000)], take_up: take_up)
}

pub fn box_with_door(wall: Wall, position: Int) -> Plan {
  var plan = box()
  plan.room.doors = [Door { wall, position }]
  plan
}

pub fn with_plates(plan: Plan, wanted: PlateCount) -> Plan {
  Plan { ..plan, belt: Belt { ..plan.belt, is_filled: false, plates_wanted: wanted } }
}

// Six arms of 16 m fill the largest room.
pub fn comb() -> Plan {
  var corners = List<(Int, Int)>()
  for arm in 0..6 {
    (west, y) = (if arm == 0 { 1000 } else { 3000 }, 1300 + 3300 * arm)
    corners.extend([
      (west, y),
      (18_800, y),
      (18_800, y + 900),
      (if arm == 5 { 1000 } else { 3000 }, y + 900),
    ])
  }

  kitchen = Kitchen { x: 0, y: 0, width: 1500, depth: 20_000 }
  pillars = [Pillar { x: 9000, y: 3400, size: 600 }]
  room = Room { width: 20_000, depth: 20_000, kitchen, pillars }
  Plan { room, route: route_through(corners, radius: 400, take_up: 23) }
}

// The smallest plates and links, of which the largest layout has room for over 2,000.
pub fn fine_comb(wanted: Int) -> Plan {
  var plan = with_plates(comb(), wanted)
  (plan.belt.plate, plan.belt.gap, plan.belt.link) = (100, 1, 20.41)
  plan
}
