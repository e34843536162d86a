// What must never happen to the owner. The claims are written from the owner's own measurements,
// and use none of the helpers that the rules share with their claims.
import ./aisles
import ./belt { Belt }
import ./chain { Chain }
import ./faults { Fault }
import ./geometry { Point, Shape }
import ./grid { Course, Flood }
import ./landings { Landing }
import ./passes
import ./plan { Door, Kitchen, Pillar, Plan, Room }
import ./seating { Spot }
import ./spacing
import ./service { Seat, Service }
import ./survey { Survey }
import ./vector { Vector }

part harms/doors
part harms/plates
part harms/walks

spec fn squared_distance(a: Point, b: Point) -> Int {
  (a.x - b.x) * (a.x - b.x) + (a.y - b.y) * (a.y - b.y)
}

// Whether a circle that's this wide would overlap the pillar.
spec fn strikes(pillar: Pillar, centre: Point, width: Int) -> Bool {
  // These are doubled, so that halves stay whole.
  (across, down) = (2 * (centre.x - pillar.x).abs(), 2 * (centre.y - pillar.y).abs())
  if pillar.is_round {
    across * across + down * down < (pillar.size + width) * (pillar.size + width)
  } else {
    (past_side, past_end) = (max(across - pillar.size, 0), max(down - pillar.size, 0))
    past_side * past_side + past_end * past_end < width * width
  }
}

spec fn is_indoors(room: Room, centre: Point, width: Int) -> Bool {
  width <= 2 * centre.x <= 2 * room.width - width
    and width <= 2 * centre.y <= 2 * room.depth - width
}

spec fn squared_distance_from_kitchen(kitchen: Kitchen, point: Point) -> Int {
  across = max(max(kitchen.x - point.x, point.x - kitchen.x - kitchen.width), 0)
  down = max(max(kitchen.y - point.y, point.y - kitchen.y - kitchen.depth), 0)
  across * across + down * down
}

proof fn clear_of_its_shape(pillar: Pillar, centre: Point, radius: Int, width: Int) {
  require 0 <= width <= 2 * radius, radius <= 1000, not pillar.shape().is_hit_by(centre, radius)
  claim not strikes(pillar, centre, width)

  spec shape = pillar.shape()
  spec across = shape.core.gap_across(centre)
  spec down = shape.core.gap_down(centre)
  if not pillar.is_round {
    smaller_square(2 * across, max(2 * (centre.x - pillar.x).abs() - pillar.size, 0))
    smaller_square(2 * down, max(2 * (centre.y - pillar.y).abs() - pillar.size, 0))
  }
}

// A pillar's shape is rounded up to whole millimetres, which adds under 1 mm on any side.
proof fn near_its_shape(pillar: Pillar, centre: Point, radius: Int, width: Int) {
  require 0 <= radius <= 1000, 2 * radius + 2 <= width <= 3000
  claim if pillar.shape().is_hit_by(centre, radius) { strikes(pillar, centre, width) }

  spec across = pillar.shape().core.gap_across(centre)
  spec down = pillar.shape().core.gap_down(centre)
  if not pillar.is_round and pillar.shape().is_hit_by(centre, radius) {
    smaller_square(max(2 * (centre.x - pillar.x).abs() - pillar.size, 0), 2 * across + 1)
    smaller_square(max(2 * (centre.y - pillar.y).abs() - pillar.size, 0), 2 * down + 1)
    prove across < radius and down < radius
  }
}

proof fn smaller_square(small: Int, large: Int) {
  require 0 <= small <= large
  claim small * small <= large * large
}

// A plate has 10 mm to spare on every side, wherever it is on the belt.
pub proof fn no_plate_strikes_the_room(survey: Survey, mark: Point, pillar: Pillar) {
  require survey.service is not none, survey.marks.points.has(mark)

  spec width = survey.plan.belt.plate + 20
  claim is_indoors(survey.plan.room, mark, width)
  claim if survey.plan.room.pillars.has(pillar) { not strikes(pillar, mark, width) }

  if survey.plan.room.pillars.has(pillar) {
    clear_of_its_shape(pillar, mark, survey.plan.belt.half_width(), width)
  }
}

spec fn is_within(kitchen: Kitchen, at: Vector, leeway: F64) -> Bool {
  F64(kitchen.x) - leeway <= at.x <= F64(kitchen.x + kitchen.width) + leeway
    and F64(kitchen.y) - leeway <= at.y <= F64(kitchen.y + kitchen.depth) + leeway
}

// The mark is one of 46 in a row, 450 mm from first to last, that are all in the kitchen.
spec fn is_in_long_pass(survey: Survey, mark: Int, leeway: F64) -> Bool {
  (poses, kitchen) = (survey.track.poses(10.0), survey.plan.room.kitchen)
  poses.size > 45
    and (any before in 0..=45 {
      every step in 0..=45 {
        is_within(kitchen, poses[(mark - before + step).floor_mod(poses.size)].at, leeway)
      }
    })
}

// The mark is in such a row, or else is the next one along and rounds into the kitchen.
spec fn is_at_long_pass(survey: Survey, mark: Int) -> Bool {
  (marks, last) = (survey.marks.points, survey.marks.points.size - 1)
  is_in_long_pass(survey, mark, 0.001)
    or (squared_distance_from_kitchen(survey.plan.room.kitchen, marks[mark]) == 0
      and (is_in_long_pass(survey, if mark == 0 { last } else { mark - 1 }, 0.001)
        or is_in_long_pass(survey, if mark == last { 0 } else { mark + 1 }, 0.001)))
}

// The mark where a plate was, this many steps before it reached the seat.
spec fn before_seat(survey: Survey, service: Service, seat: Seat, steps: Int) -> Int {
  at = if service.is_forward { seat.spot.mark - steps } else { seat.spot.mark + steps }
  count = survey.marks.points.size
  if at < 0 { at + count } else if at >= count { at - count } else { at }
}

proof fn loads_in_long_passes(survey: Survey, mark: Int) {
  require 0 <= mark < survey.marks.points.size
  claim if survey.can_load[mark] { is_at_long_pass(survey, mark) }
  claim if is_in_long_pass(survey, mark, 0.0) { survey.can_load[mark] }

  spec last = survey.marks.points.size - 1
  finds_long_passes(survey, mark)
  finds_long_passes(survey, if mark == 0 { last } else { mark - 1 })
  finds_long_passes(survey, if mark == last { 0 } else { mark + 1 })
}

proof fn finds_long_passes(survey: Survey, mark: Int) {
  require 0 <= mark < survey.marks.points.size

  spec kitchen = survey.plan.room.kitchen
  spec counts = passes.long_passes(survey.track.poses(10.0), kitchen)
  claim if counts[mark] { is_in_long_pass(survey, mark, 0.001) }
  claim if is_in_long_pass(survey, mark, 0.0) { counts[mark] }

  prove every pose in survey.track.poses(10.0) {
    (not passes.is_inside(kitchen, pose.at) or is_within(kitchen, pose.at, 0.001))
      and (not is_within(kitchen, pose.at, 0.0) or passes.is_inside(kitchen, pose.at))
  }
}

// Plates go on and come off where the chefs have 450 mm of belt, and every wait starts from there.
pub proof fn the_chefs_can_reach_the_belt(survey: Survey, service: Service, seat: Seat) {
  require survey.service == some(service)

  spec kitchen = survey.plan.room.kitchen
  claim any mark in survey.marks.points {
    0 <= mark.x - kitchen.x <= kitchen.width and 0 <= mark.y - kitchen.y <= kitchen.depth
  }

  claim is_at_long_pass(survey, service.exit)
  claim if service.seats.has(seat) {
    is_at_long_pass(survey, before_seat(survey, service, seat, seat.distance / 10))
  }

  loads_in_long_passes(survey, service.exit)
  if service.seats.has(seat) {
    loads_in_long_passes(survey, before_seat(survey, service, seat, seat.distance / 10))
  }
}

// Two corners in one spot are never built, and the owner isn't sent looking for a bend there.
pub proof fn no_corner_hides_another(survey: Survey, corner: Size, next: Size) {
  spec corners = survey.plan.route.corners

  require corner < corners.size, next == (corner + 1) % corners.size
  require corners[corner].x == corners[next].x, corners[corner].y == corners[next].y

  claim survey.service is none
  claim not survey.faults.has(:too_tight(corner)) and not survey.faults.has(:too_tight(next))
}

// So what's said of every stool holds for every seat.
pub proof fn each_stool_counts_or_is_cut_off(survey: Survey, service: Service) {
  require survey.service == some(service)
  claim every seat in service.seats { service.stools.has(seat.spot) }
  claim is_permutation(service.spots() + service.cut_off, service.stools)
  claim if survey.plan.room.doors.is_empty() { service.cut_off.is_empty() }

  prove every i in 0..service.seats.size {
    service.stools.has((service.spots() + service.cut_off)[i])
  }
}

// A diner is a circle 500 mm across.
pub proof fn no_diner_is_squeezed(survey: Survey, service: Service, spot: Spot, pillar: Pillar) {
  require survey.service == some(service), service.stools.has(spot)

  spec room = survey.plan.room
  spec stool = spot.stool
  claim is_indoors(room, stool, 500)
  claim if room.pillars.has(pillar) { not strikes(pillar, stool, 500) }
  claim squared_distance_from_kitchen(room.kitchen, stool) >= 250 * 250

  // There's a whole counter between a diner and the rail of any stretch of the belt.
  spec reach = survey.plan.belt.plate / 2 + 10 + survey.plan.counter.depth + 250
  claim every mark in survey.marks.points { squared_distance(stool, mark) >= reach * reach }

  prove seating.is_free(spot, survey.marks.points, survey.plan)
  smaller_square(reach, seating.counter_edge(survey.plan) + 250)
  if room.pillars.has(pillar) { clear_of_its_shape(pillar, stool, 250, 500) }
}

pub proof fn no_two_diners_share_a_place(
  survey: Survey,
  service: Service,
  earlier: Size,
  later: Size,
) {
  require survey.service == some(service), earlier < later < service.stools.size

  spec width = survey.plan.counter.seat_width
  spec one = service.stools[earlier]
  spec other = service.stools[later]
  claim squared_distance(one.stool, other.stool) >= width * width
  claim squared_distance(one.setting, other.setting) >= width * width

  prove seating.have_elbow_room(one, other, survey.plan)
}

// A plate that does all of its laps is still fresh as it comes off.
pub proof fn no_plate_goes_stale(survey: Survey, service: Service, chain: Chain) {
  require survey.service == some(service), identical(survey.chain, some(chain))

  spec belt = survey.plan.belt
  claim service.laps * chain.links * belt.link.units <= belt.fresh_for * 60 * belt.speed * 100
}

// The claims above would all hold of a page that rejected every layout, or seated nobody. The rest
// are about being too strict, and allow up to 3 mm for rounding.
pub proof fn no_long_pass_is_overlooked(survey: Survey, mark: Size, seat: Seat) {
  require mark < survey.marks.points.size, is_in_long_pass(survey, mark, 0.0)
  claim not survey.faults.has(:grazes_kitchen)

  // No wait runs back past it.
  claim if survey.service is some(service) and service.seats.has(seat) {
    every steps in 0..seat.distance / 10 { before_seat(survey, service, seat, steps) != mark }
  }

  loads_in_long_passes(survey, mark)
}

pub proof fn no_clear_belt_is_rejected(survey: Survey, fault: Fault) {
  require survey.faults.has(fault)

  spec room = survey.plan.room
  spec marks = survey.marks.points
  spec width = survey.plan.belt.plate + survey.plan.belt.gap + 20 + 3
  claim if fault is :hits_pillar(index) {
    index < room.pillars.size and (any mark in marks { strikes(room.pillars[index], mark, width) })
  }

  claim if fault is :hits_wall(at) { marks.has(at) and not is_indoors(room, at, width) }
  claim if fault is :misses_kitchen {
    every mark in marks { squared_distance_from_kitchen(room.kitchen, mark) > 0 }
  }

  prove every pillar in room.pillars {
    every mark in marks {
      not pillar.shape().is_hit_by(mark, survey.plan.belt.half_width())
        or strikes(pillar, mark, width)
    }
  } by {
    near_its_shape(pillar, mark, survey.plan.belt.half_width(), width)
  }
}

// A diner is a circle 500 mm across, and a place setting is one as wide as the counter is deep.
spec fn is_roomy(spot: Spot, marks: [Point], plan: Plan) -> Bool {
  (room, depth) = (plan.room, plan.counter.depth)
  reach = (plan.belt.plate + plan.belt.gap + 20 + 3) / 2 + depth + 250
  is_indoors(room, spot.stool, 500)
    and squared_distance_from_kitchen(room.kitchen, spot.stool) >= 250 * 250
    and 4 * squared_distance_from_kitchen(room.kitchen, spot.setting) >= depth * depth
    and (every pillar in room.pillars {
      not strikes(pillar, spot.stool, 500 + 3) and not strikes(pillar, spot.setting, depth + 3)
    })
    and (every door in room.doors { not landing_of(door, room).is_struck(spot.stool, 500 + 3) })
    and (every mark in marks { squared_distance(spot.stool, mark) >= reach * reach })
}

// Wherever there's room for a diner, there's a stool, or one within a seat's width.
pub proof fn no_roomy_place_goes_unused(survey: Survey, service: Service, spot: Spot) {
  require survey.service == some(service), spot.mark < survey.track.poses(10.0).size
  require spot == seating.spot_at(
    survey.track.poses(10.0),
    spot.mark,
    survey.track.is_clockwise(),
    survey.plan,
  )

  spec plan = survey.plan
  spec width = plan.counter.seat_width
  claim if is_roomy(spot, survey.marks.points, plan) {
    any taken in service.stools {
      squared_distance(taken.stool, spot.stool) < width * width
        or squared_distance(taken.setting, spot.setting) < width * width
    }
  }

  if is_roomy(spot, survey.marks.points, plan) {
    roomy_is_free(spot, survey.marks.points, plan)
    prove any taken in service.stools { not seating.have_elbow_room(taken, spot, plan) }
  }
}

proof fn roomy_is_free(spot: Spot, marks: [Point], plan: Plan) {
  require is_roomy(spot, marks, plan)
  claim seating.is_free(spot, marks, plan)

  spec depth = plan.counter.depth
  smaller_square(2 * (depth / 2), depth)
  prove every pillar in plan.room.pillars {
    not pillar.shape().is_hit_by(spot.stool, 250)
      and not pillar.shape().is_hit_by(spot.setting, depth / 2)
  } by {
    near_its_shape(pillar, spot.stool, 250, 500 + 3)
  }

  prove every door in plan.room.doors {
    not Landing(door, plan.room).shape().is_hit_by(spot.stool, 250)
  } by {
    near_its_landing(door, plan.room, spot.stool, 250, 500 + 3)
  }
}
