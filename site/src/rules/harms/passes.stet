// Plates are loaded and timed only from a long pass through the kitchen, and no such pass is
// missed.
part of harms

spec fn is_within(kitchen: Kitchen, at: Vector, leeway: F64) -> Bool {
  F64(kitchen.x) - leeway <= at.x <= F64(kitchen.x + kitchen.width) + leeway
    and F64(kitchen.y) - leeway <= at.y <= F64(kitchen.y + kitchen.depth) + leeway
}

// The mark is one of 46 in a row, 450 mm from first to last, that are all in the kitchen.
spec fn is_in_long_pass(survey: Survey, mark: Int, leeway: F64) -> Bool {
  (poses, kitchen) = (survey.track.poses(10.0), survey.plan.room.kitchen)
  poses.size > 45
    and (any before in 0..=45 {
      every step in 0..=45 {
        is_within(kitchen, poses[(mark - before + step).floor_mod(poses.size)].at, leeway)
      }
    })
}

// The mark is in such a row, or else is the next one along and rounds into the kitchen.
spec fn is_at_long_pass(survey: Survey, mark: Int) -> Bool {
  (marks, last) = (survey.marks.points, survey.marks.points.size - 1)
  is_in_long_pass(survey, mark, 0.001)
    or (squared_distance_from_kitchen(survey.plan.room.kitchen, marks[mark]) == 0
      and (is_in_long_pass(survey, if mark == 0 { last } else { mark - 1 }, 0.001)
        or is_in_long_pass(survey, if mark == last { 0 } else { mark + 1 }, 0.001)))
}

// The mark where a plate was, this many steps before it reached the seat.
spec fn before_seat(survey: Survey, service: Service, seat: Seat, steps: Int) -> Int {
  at = if service.is_forward { seat.spot.mark - steps } else { seat.spot.mark + steps }
  count = survey.marks.points.size
  if at < 0 { at + count } else if at >= count { at - count } else { at }
}

proof fn loads_in_long_passes(survey: Survey, mark: Int) {
  require 0 <= mark < survey.marks.points.size
  claim if survey.can_load[mark] { is_at_long_pass(survey, mark) }
  claim if is_in_long_pass(survey, mark, 0.0) { survey.can_load[mark] }

  spec last = survey.marks.points.size - 1
  finds_long_passes(survey, mark)
  finds_long_passes(survey, if mark == 0 { last } else { mark - 1 })
  finds_long_passes(survey, if mark == last { 0 } else { mark + 1 })
}

proof fn finds_long_passes(survey: Survey, mark: Int) {
  require 0 <= mark < survey.marks.points.size

  spec kitchen = survey.plan.room.kitchen
  spec counts = passes.long_passes(survey.track.poses(10.0), kitchen)
  claim if counts[mark] { is_in_long_pass(survey, mark, 0.001) }
  claim if is_in_long_pass(survey, mark, 0.0) { counts[mark] }

  prove every pose in survey.track.poses(10.0) {
    (not passes.is_inside(kitchen, pose.at) or is_within(kitchen, pose.at, 0.001))
      and (not is_within(kitchen, pose.at, 0.0) or passes.is_inside(kitchen, pose.at))
  }
}

// Plates go on and come off where the chefs have 450 mm of belt, and every wait starts from there.
pub proof fn the_chefs_can_reach_the_belt(survey: Survey, service: Service, seat: Seat) {
  require identical(survey.service(), some(service))

  spec kitchen = survey.plan.room.kitchen
  claim any mark in survey.marks.points {
    0 <= mark.x - kitchen.x <= kitchen.width and 0 <= mark.y - kitchen.y <= kitchen.depth
  }

  claim is_at_long_pass(survey, service.exit)
  claim if service.seats.has(seat) {
    is_at_long_pass(survey, before_seat(survey, service, seat, seat.distance / 10))
  }

  loads_in_long_passes(survey, service.exit)
  if service.seats.has(seat) {
    loads_in_long_passes(survey, before_seat(survey, service, seat, seat.distance / 10))
  }
}

pub proof fn no_long_pass_is_overlooked(survey: Survey, mark: Size, seat: Seat) {
  require mark < survey.marks.points.size, is_in_long_pass(survey, mark, 0.0)
  claim not survey.faults.has(:grazes_kitchen)

  // No wait runs back past it.
  claim if survey.service() is some(service) and service.seats.has(seat) {
    every steps in 0..seat.distance / 10 { before_seat(survey, service, seat, steps) != mark }
  }

  loads_in_long_passes(survey, mark)
  prove survey.can_load[mark]
  if survey.service() is some(service) and service.seats.has(seat) {
    prove numbering.is_timed(seat, survey.can_load, service.is_forward, survey.plan)
  }
}
