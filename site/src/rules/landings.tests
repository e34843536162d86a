import ./comparison { checked_survey }
import ./helpers { box, box_with_door }
import ./plan { Plan }

fn is_accepted(plan: Plan) -> Bool {
  faults = checked_survey(plan).faults
  expect faults is [] | [:door_blocked(0)]
  faults.is_empty()
}

test "a landing may touch the kitchen, but not overlap it" {
  expect is_accepted(box_with_door(:south, 2450))
  expect not is_accepted(box_with_door(:south, 2449))
}

test "a kitchen that's wholly on a landing blocks it" {
  var plan = box_with_door(:south, 5000)
  plan.room.kitchen = Kitchen { x: 4700, y: 7200, width: 500, depth: 500 }
  expect checked_survey(plan).faults == [:misses_kitchen, :door_blocked(0)]
}

test "a landing may touch the counter, but not overlap it" {
  // The counter ends at y = 5,489.
  var plan = box_with_door(:south, 4000)
  depth = each(6389, 6388)
  (plan.room.depth, plan.room.kitchen.depth) = (depth, depth)
  expect is_accepted(plan) == (depth == 6389)
}

test "a landing may touch a pillar, even on a half millimetre or at a corner" {
  (width, pillar) = each(
    (900, Pillar { x: 5650, y: 7500, size: 400 }),
    (901, Pillar { x: 5651, y: 7500, size: 401 }),
    (900, Pillar { x: 5570, y: 6940, size: 400, is_round: true }),
  )
  var plan = box_with_door(:south, 5000)
  (plan.room.doors[0].width, plan.room.pillars) = (width, [pillar])
  expect is_accepted(plan)
  plan.room.pillars[0].x -= 1
  expect not is_accepted(plan)
}

test "a diner may touch a landing, and one that would overlap it sits further on" {
  // The south row's diners end at y = 6,009.
  var plan = box_with_door(:south, 4000)
  (plan.room.doors[0].width, plan.room.depth, plan.room.kitchen.depth) = (2000, 6909, 6900)
  expect checked_survey(plan).service()?.seats == checked_survey(box()).service()?.seats
  plan.room.depth = 6908
  seats = checked_survey(plan).service()?.seats else panic("the layout was rejected")
  expect not seats.any(seat => seat.spot.stool.y > 5000 and 3000 <= seat.spot.stool.x <= 5000)
}
