// What must never happen on a layout that's accepted. The claims are written from the owner's own
// measurements, and use none of the helpers that the rules share with their claims.
import ./chain { Chain }
import ./geometry { Point }
import ./plan { Pillar, Room }
import ./seating
import ./service { Seat, Service }
import ./survey { Survey }

spec fn squared_distance(a: Point, b: Point) -> Int {
  (a.x - b.x) * (a.x - b.x) + (a.y - b.y) * (a.y - b.y)
}

// Whether a circle that's this wide would overlap the pillar.
spec fn strikes(pillar: Pillar, centre: Point, width: Int) -> Bool {
  // These are doubled, so that halves stay whole.
  (across, down) = (2 * (centre.x - pillar.x).abs(), 2 * (centre.y - pillar.y).abs())
  if pillar.is_round {
    across * across + down * down < (pillar.size + width) * (pillar.size + width)
  } else {
    (past_side, past_end) = (max(across - pillar.size, 0), max(down - pillar.size, 0))
    past_side * past_side + past_end * past_end < width * width
  }
}

spec fn is_indoors(room: Room, centre: Point, width: Int) -> Bool {
  width <= 2 * centre.x <= 2 * room.width - width
    and width <= 2 * centre.y <= 2 * room.depth - width
}

proof fn clear_of_its_shape(pillar: Pillar, centre: Point, radius: Int, width: Int) {
  require 0 <= width <= 2 * radius, radius <= 1000, not pillar.shape().is_hit_by(centre, radius)
  claim not strikes(pillar, centre, width)

  spec shape = pillar.shape()
  spec across = shape.core.gap_across(centre)
  spec down = shape.core.gap_down(centre)
  if not pillar.is_round {
    smaller_square(2 * across, max(2 * (centre.x - pillar.x).abs() - pillar.size, 0))
    smaller_square(2 * down, max(2 * (centre.y - pillar.y).abs() - pillar.size, 0))
  }
}

proof fn smaller_square(small: Int, large: Int) {
  require 0 <= small <= large
  claim small * small <= large * large
}

// A plate has 10 mm to spare on every side, wherever it is on the belt.
pub proof fn no_plate_strikes_the_room(survey: Survey, mark: Point, pillar: Pillar) {
  require survey.service is not none, survey.marks.points.has(mark)

  spec width = survey.plan.belt.plate + 20
  claim is_indoors(survey.plan.room, mark, width)
  claim if survey.plan.room.pillars.has(pillar) { not strikes(pillar, mark, width) }

  if survey.plan.room.pillars.has(pillar) {
    clear_of_its_shape(pillar, mark, survey.plan.belt.half_width(), width)
  }
}

pub proof fn the_chefs_can_reach_the_belt(survey: Survey) {
  require survey.service is not none

  spec kitchen = survey.plan.room.kitchen
  claim any mark in survey.marks.points {
    0 <= mark.x - kitchen.x <= kitchen.width and 0 <= mark.y - kitchen.y <= kitchen.depth
  }
}

// A diner is a circle 500 mm across.
pub proof fn no_diner_is_squeezed(survey: Survey, service: Service, seat: Seat, pillar: Pillar) {
  require survey.service == some(service), service.seats.has(seat)

  spec room = survey.plan.room
  spec stool = seat.spot.stool
  claim is_indoors(room, stool, 500)
  claim if room.pillars.has(pillar) { not strikes(pillar, stool, 500) }
  spec kitchen = room.kitchen
  spec across = max(max(kitchen.x - stool.x, stool.x - kitchen.x - kitchen.width), 0)
  spec down = max(max(kitchen.y - stool.y, stool.y - kitchen.y - kitchen.depth), 0)
  claim across * across + down * down >= 250 * 250

  // There's a whole counter between a diner and the rail of any stretch of the belt.
  spec reach = survey.plan.belt.plate / 2 + 10 + survey.plan.counter.depth + 250
  claim every mark in survey.marks.points { squared_distance(stool, mark) >= reach * reach }

  prove seating.is_free(seat.spot, survey.marks.points, survey.plan)
  smaller_square(reach, seating.counter_edge(survey.plan) + 250)
  if room.pillars.has(pillar) { clear_of_its_shape(pillar, stool, 250, 500) }
}

pub proof fn no_two_diners_share_a_place(
  survey: Survey,
  service: Service,
  earlier: Size,
  later: Size,
) {
  require survey.service == some(service), earlier < later < service.seats.size

  spec width = survey.plan.counter.seat_width
  spec one = service.seats[earlier].spot
  spec other = service.seats[later].spot
  claim squared_distance(one.stool, other.stool) >= width * width
  claim squared_distance(one.setting, other.setting) >= width * width

  prove seating.have_elbow_room(service.spots()[earlier], service.spots()[later], survey.plan)
}

// A plate that does all of its laps is still fresh as it comes off.
pub proof fn no_plate_goes_stale(survey: Survey, service: Service, chain: Chain) {
  require survey.service == some(service), identical(survey.chain, some(chain))

  spec belt = survey.plan.belt
  claim service.laps * chain.links * belt.link.units <= belt.fresh_for * 60 * belt.speed * 10
}
