import ./helpers { box_with_door }
import ./plan { AisleWidth, Pillar }
import ./survey { Survey }
import ./vector { Vector }

type Shift = Int where 0 <= it < 30

// The north row's diners end at y = 1,491 or so, and a pillar leaves a gap behind the sixth of
// them.
test "a gap that's narrower than the aisle cuts seats off, and one 50 mm wider doesn't" (
  aisle: AisleWidth,
  shift: Shift,
  is_round: Bool,
) {
  set_time_limit(120s)
  var plan = box_with_door(:east, 3000)
  (plan.room.aisle, plan.room.depth) = (aisle, 9000)
  for edit corner in plan.route.corners { corner.y += 500 + shift }
  for gap in [aisle - 1, aisle + 50] {
    size = 2 * min(1491 + shift - gap, 400)
    plan.room.pillars = [Pillar { x: 5255, y: 1491 + shift - gap - size / 2, size, is_round }]
    service = Survey(plan).service() else panic("the layout was rejected")
    lost = service.cut_off.map(spot => Int(spot.stool.x))
    if gap > aisle {
      expect lost == []
    } else {
      // The sixth may go either way, since the way to it is then less than 50 mm wider than the
      // aisle.
      expect lost.filter(x => x != 5255) == [2255, 2855, 3455, 4055, 4655]
    }
  }
}

fn diner_at(at: Point) -> Spot { Spot { mark: 0, setting: at, stool: at } }

type Degrees = Int where 0 <= it < 360

// A pen of marks surrounds one diner. Its gate is a gap between the ends of their counter.
test "the same holds for a gap at any angle" (aisle: AisleWidth, degrees: Degrees) {
  set_time_limit(120s)
  var plan = box_with_door(:east, 500)
  (plan.room.aisle, plan.room.depth) = (aisle, 9000)
  middle = Point { x: 6000, y: 4500 }
  for (gap, reached) in [(aisle - 2, 0), (aisle + 52, 1)] {
    half_gate = (F64(gap + 2 * 489) / 4000.0).asin().to_degrees()
    pen = List.filled_by(41, post => {
      angle = F64(degrees) + half_gate + (360.0 - 2.0 * half_gate) * F64(post) / 40.0
      (Vector.of(middle) + Vector.toward(angle.to_radians()) * 2000.0).rounded()
    })

    expect Access(plan, pen, [diner_at(middle)]).reached.size == reached
  }
}

test "a walker has to get within 150 mm, and it's enough for a wider one to get within 75" {
  // The diners are sunk in a pillar, so that only its east face keeps a walker from them.
  var plan = box_with_door(:south, 5000)
  shift = each(0..30)
  plan.room.pillars = [Pillar { x: 3000 + shift, y: 3000, size: 2000 }]
  diners = [151, 75].map(gap => diner_at(Point { x: 3750 + shift - gap, y: 3015 }))
  expect Access(plan, [], diners).reached == [diners[1]]
}

test "a walker can start from the very edge of a landing, but not from beyond it" {
  // A pillar beside the landing leaves a walker no room until it's well out from the wall.
  shift = each(0..30)
  var plan = box_with_door(:north, 2350 + shift)
  (plan.room.aisle, plan.room.doors[0].width, plan.room.kitchen.width) = (1200, 700, 2000 + shift)
  diners = [diner_at(Point { x: 8000, y: 6000 })]
  for (x, reached) in [(3249, 1), (3140, 0)] {
    plan.room.pillars = [Pillar { x: x + shift + 432, y: 432, size: 864 }]
    expect Access(plan, [], diners).reached.size == reached
  }
}
