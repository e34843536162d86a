// Layouts to start from.
import ./rules/belt { Belt }
import ./rules/plan { Corner, Door, Kitchen, Loop, Pillar, Plan, Room }

pub table Sample | title: Str        | note: Str {
  namba          | "Namba horseshoe" | "Two arms, one of them round a pillar"
  stall          | "Station stall"   | "The smallest loop that's worth having"
  tenma          | "Tenma island"    | "Twice through the kitchen in each lap"
  refit          | "Dotonbori refit" | "Rejected as it stands. Can you mend it?"
  umeda          | "Umeda arcade"    | "A door, and an aisle to every seat"
}

const usual_belt = Belt { plate: 150, gap: 8, link: 80.0 }

pub fn Sample.plan(self) -> Plan {
  match self {
    :namba => namba()
    :stall => stall()
    :tenma => tenma()
    :refit => refit()
    :umeda => umeda()
  }
}

// Each corner is its x, its y and its radius. The last straight takes up the slack.
fn through(corners: [(Int, Int, Int)]) -> Loop {
  Loop {
    corners: corners.map(((x, y, radius)) => Corner { x, y, radius }),
    take_up: corners.size - 1,
  }
}

fn namba() -> Plan {
  pillars = [
    Pillar { x: 8350, y: 2050, size: 550, is_round: true },
    Pillar { x: 5400, y: 3700, size: 450 },
    Pillar { x: 5400, y: 6800, size: 450 },
    Pillar { x: 9900, y: 5200, size: 450 },
  ]
  kitchen = Kitchen { x: 0, y: 600, width: 1600, depth: 6200 }
  route = through([
    (900, 1300, 450), (9400, 1300, 600), (9400, 2900, 600), (7800, 2900, 500), (7100, 2200, 700),
    (2900, 2200, 900), (2900, 5200, 900), (8000, 5200, 320), (8000, 6100, 350), (900, 6100, 450),
  ])
  Plan { room: Room { width: 11_000, depth: 7400, kitchen, pillars }, route, belt: usual_belt }
}

fn stall() -> Plan {
  kitchen = Kitchen { x: 0, y: 0, width: 1400, depth: 3800 }
  route = through([(600, 1300, 400), (4800, 1300, 500), (4800, 2500, 500), (600, 2500, 400)])
  Plan { room: Room { width: 6200, depth: 3800, kitchen }, route, belt: usual_belt }
}

fn tenma() -> Plan {
  pillars = [
    Pillar { x: 2900, y: 3500, size: 700, is_round: true },
    Pillar { x: 9100, y: 3500, size: 700, is_round: true },
  ]
  kitchen = Kitchen { x: 5300, y: 1700, width: 1400, depth: 3600 }
  route = through([
    (1400, 1400, 1300), (3800, 1400, 900), (4800, 2800, 900), (7200, 2800, 900), (8200, 1400, 900),
    (10_600, 1400, 1300), (10_600, 5600, 1300), (8200, 5600, 900), (7200, 4200, 900),
    (4800, 4200, 900), (3800, 5600, 900), (1400, 5600, 1300),
  ])
  belt = Belt { plate: 140, gap: 5, link: 76.2, direction: :anticlockwise }
  Plan { room: Room { width: 12_000, depth: 7000, kitchen, pillars }, route, belt }
}

fn refit() -> Plan {
  pillars = [
    Pillar { x: 3200, y: 2400, size: 500 },
    Pillar { x: 6800, y: 2400, size: 500 },
    Pillar { x: 3200, y: 5000, size: 500 },
    Pillar { x: 6800, y: 5000, size: 500 },
  ]
  kitchen = Kitchen { x: 3000, y: 0, width: 4000, depth: 1100 }
  route = through([(1500, 1700, 600), (8500, 1700, 600), (8500, 5000, 600), (1500, 5000, 600)])
  Plan { room: Room { width: 10_000, depth: 7000, kitchen, pillars }, route, belt: usual_belt }
}

fn umeda() -> Plan {
  pillars = [Pillar { x: 7200, y: 6000, size: 500, is_round: true }]
  doors = [Door { wall: :south, position: 9500, width: 1400 }]
  kitchen = Kitchen { x: 0, y: 0, width: 1700, depth: 8000 }
  route = through([
    (900, 1900, 450), (10_000, 1900, 600), (10_000, 3500, 600), (4400, 3500, 700),
    (4400, 6100, 600), (900, 6100, 450),
  ])
  Plan {
    room: Room { width: 12_000, depth: 8000, kitchen, pillars, doors },
    route,
    belt: usual_belt,
  }
}
