import ./plan { Corner, Kitchen, Loop, Plan, Room }

pub fn route_through(corners: [(Int, Int)], radius: Int = 500, take_up: Size = 0) -> Loop {
  Loop { corners: corners.map(((x, y)) => Corner { x, y, radius }), take_up }
}

// A loop of 6 m by 2 m, whose west end is in the kitchen. As drawn, it's 12 m of straights and one
// circle of 3,141.6 mm.
pub fn oblong() -> Plan {
  Plan {
    room: Room {
      width: 10_000,
      depth: 6000,
      kitchen: Kitchen { x: 0, y: 0, width: 2000, depth: 6000 },
    },
    route: route_through([(1000, 2000), (7000, 2000), (7000, 4000), (1000, 4000)], take_up: 3),
  }
}
