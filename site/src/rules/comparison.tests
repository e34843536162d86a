// Holds a survey to the model. The rules go by marks that are rounded to a millimetre, so either
// verdict will do for a belt that's within a hair of a limit.
import ./belt { Belt }
import ./model { Arc, Place }
import ./plan { Door, Plan }
import ./service { Service }
import ./survey { Survey }
import ./vector { Vector }

// Rounding moves a mark, or the corner of an odd-sized pillar, by up to 0.71 mm, and the belt's
// nearest approach may lie between two marks.
const hair = 2.0

// The belt may cut this far into a corner of the kitchen between two marks.
const graze = 6.0

// A pass of 450 mm counts, give or take 20 mm, of which the model's own steps use 5.
const may_count = 435
const must_count = 465

// The kitchen's edge is part of it. The tightest bend may stray 0.13 mm over that between two
// marks.
const may_be_inside = -0.13
const must_be_inside = -1e-7

// A loop that's all in one spot has no length, so it's far from everything.
const far = 1e9

// Surveys a plan, and expects just the slide and the faults, or else the seats, waits and plates,
// that the model gives.
pub fn checked_survey(plan: Plan) -> Survey {
  survey = Survey(plan)
  check_slide(survey)
  expect survey.faults.has(:cannot_close) == (survey.chain() is none)
  bends = model.arcs(plan.route, survey.chain()?.slide else 0.0)
  ring = model.places(bends)
  expect (F64(survey.marks.points.size * 10) - model.length(bends)).is_near(5.0, 5.001)
  for i, mark in survey.marks.points {
    expect (Vector.of(mark) - ring[2 * i % ring.size].at).length() < 0.71
  }

  check_faults(survey, bends, ring)
  if survey.service() is some(service) {
    check_seats(plan, service, bends, ring)
    check_aisles(plan, service, bends)
    expect service.plates == model.plates(plan.belt, service.chain.links, service.pitch)
  }

  survey
}

// The shorter of the two slides is taken, unless only the longer is accepted.
fn check_slide(survey: Survey) {
  (route, link) = (survey.plan.route, F64(survey.plan.belt.link.units) / 100.0)
  taken = survey.chain()?.slide else {
    expect model.least_slide(route, link, lasting: 4) is none
    return
  }

  side = 1.0.copysign(taken)
  expect taken.abs() <= F64(model.least_slide_to(side, route, link, lasting: 4) else 250)
  other = model.sure_slide_to(-side, route, link) else return
  is_shorter = taken.abs() <= other.abs() + 1e-4
  if not survey.is_accepted() { expect is_shorter }
  if not survey.is_accepted() or not is_shorter { expect not must_accept(survey.plan, other) }
}

// Whether the belt keeps every rule by more than a hair, once it has slid this far.
fn must_accept(plan: Plan, slide: F64) -> Bool {
  (room, bends) = (plan.room, model.arcs(plan.route, slide))
  ring = model.places(bends)
  reach = half_width(plan.belt) + hair
  model.doubled_corners(plan.route).is_empty()
    and bends.all(bend => bend.turn.abs() < 1e-12 or bend.radius > least_radius(plan.belt) + 1e-5)
    and ring.all(place => model.depth_in_room(room, place.at) > reach)
    and ring.all(place => room.pillars.all(it => model.distance_from_pillar(it, place.at) > reach))
    and model.passes(ring, room.kitchen, must_be_inside).any(pass => pass >= must_count)
    and not model.runs_over_itself(bends, ring, 2.0 * half_width(plan.belt) + hair)
    and room.doors.all(door => landing_margin(plan, door, ring) > hair)
}

// How far a door is from being blocked. Only the belt and its counter are allowed any slack.
fn landing_margin(plan: Plan, door: Door, ring: [Place]) -> F64 {
  landing = model.landing(door, plan.room)
  if landing.is_built_on(plan.room) { return -far }
  nearest = ring.map(place => landing.distance(place.at)).min() else far
  nearest - half_width(plan.belt) - F64(plan.counter.depth)
}

fn half_width(belt: Belt) -> F64 { (F64(belt.plate + belt.gap) / 2.0).ceil() + 10.0 }

fn least_radius(belt: Belt) -> F64 {
  max(half_width(belt) + 40.0, (F64(belt.link.units) / 100.0).ceil())
}

// The margin is how far the belt is from having the fault.
fn check_fault(is_listed: Bool, margin: F64, slack: F64) {
  expect if is_listed { margin < slack } else { margin > -slack }
}

fn check_faults(survey: Survey, bends: [Arc], ring: [Place]) {
  (faults, room, belt) = (survey.faults, survey.plan.room, survey.plan.belt)
  half = half_width(belt)

  // The tip of a spike may lie half a step from any mark. Such a belt is rejected in any case.
  is_too_tight = survey.radii.any(bend => bend is some(radius) and F64(radius) < least_radius(belt))
  slack = if is_too_tight { graze } else { hair }
  for index, pillar in room.pillars {
    nearest = ring.map(place => model.distance_from_pillar(pillar, place.at)).min() else far
    check_fault(faults.has(:hits_pillar(index)), nearest - half, slack)
  }

  for index, door in room.doors {
    check_fault(faults.has(:door_blocked(index)), landing_margin(survey.plan, door, ring), slack)
  }

  indoors = ring.map(place => model.depth_in_room(room, place.at)).min() else far
  check_fault(faults.any(fault => fault is :hits_wall(_)), indoors - half, slack)
  reach = ring.map(place => model.depth_in_kitchen(room.kitchen, place.at)).max() else -far
  check_fault(faults.has(:misses_kitchen), reach, graze)
  if faults.has(:misses_kitchen) or faults.has(:grazes_kitchen) {
    expect faults.has(:misses_kitchen) != faults.has(:grazes_kitchen)
    expect model.passes(ring, room.kitchen, must_be_inside).all(pass => pass < must_count)
  } else {
    expect model.passes(ring, room.kitchen, may_be_inside).any(pass => pass >= may_count)
  }

  doubled = model.doubled_corners(survey.plan.route)
  for corner, bend in bends {
    expect faults.has(:same_spot(corner)) == doubled.has(corner)
    if doubled.has(corner) or doubled.has((corner - 1).floor_mod(bends.size)) {
      expect not faults.has(:too_tight(corner))
      continue
    }

    if bend.turn.abs() < 1e-6 { continue }
    check_fault(faults.has(:too_tight(corner)), bend.radius - least_radius(belt), 1e-5)
    expect (bend.radius - F64(survey.radii[corner] else -9)).is_near(0.5, 0.501)
  }

  // A bend that's too tight folds its own edge over, which isn't a crossing.
  if is_too_tight { return }
  if faults.any(fault => fault is :crosses_itself(_)) {
    expect model.runs_over_itself(bends, ring, 2.0 * half + hair)
  } else {
    expect not model.runs_over_itself(bends, ring, 2.0 * half - hair)
  }
}

fn check_seats(plan: Plan, service: Service, bends: [Arc], ring: [Place]) {
  (belt, kitchen, depth) = (plan.belt, plan.room.kitchen, F64(plan.counter.depth))
  half = half_width(belt)
  is_clockwise = model.windings(ring, ring[0].at + ring[0].right * half) == 1
  is_forward = is_clockwise == (belt.direction == :clockwise)
  longest = model.passes(ring, kitchen, may_be_inside)
  shortest = model.passes(ring, kitchen, must_be_inside)

  // A pass may end at the next mark along, if that rounds into the kitchen.
  rounded = model.passes(ring, kitchen, -1.0)
  exit = 2 * service.exit % ring.size
  expect rounded[exit] >= may_count
  expect model.ridden(longest, exit, is_forward, may_count) is some(0..=10)
  for spot in service.stools {
    (stool, setting) = (Vector.of(spot.stool), Vector.of(spot.setting))
    place = 2 * spot.mark % ring.size

    // The setting is in the middle of the counter, and the diner sits outside it, 20 mm back.
    expect model.windings(ring, stool) == 0
    outward = ring[place].right * (if is_clockwise { -1.0 } else { 1.0 })
    expect (ring[place].at + outward * (half + depth / 2.0) - setting).length() < hair
    expect (ring[place].at + outward * (half + depth + 270.0) - stool).length() < hair
    expect model.distance(bends, stool) > half + depth + 250.0 - hair
    expect plan.room.doors.all(door => model.landing(door, plan.room).distance(stool) >= 250.0)
  }

  for seat in service.seats {
    place = 2 * seat.spot.mark % ring.size

    // The last mark in the kitchen may be short of its edge, and the ring's last step is short.
    least = model.ridden(rounded, place, is_forward, may_count) else panic("no pass counts")
    most = model.ridden(shortest, place, is_forward, must_count) else ring.size * model.place_gap
    expect least - 5 <= seat.distance <= most + 15

    // Rounding adds no more than a mark to either end of a pass, however shallow its angle.
    next = place + if is_forward { 2 } else { -2 }
    exact = model.ridden(longest, next, is_forward, may_count) else panic("no pass counts")
    expect exact - 25 <= seat.distance
    expect F64(seat.wait).is_near(F64(seat.distance) / F64(belt.speed), 0.5001)
  }
}

fn check_aisles(plan: Plan, service: Service, bends: [Arc]) {
  counted = service.stools.filter(spot => not service.cut_off.has(spot))
  expect service.seats.map(seat => seat.spot).sorted_by(it => it.mark)
    == counted.sorted_by(it => it.mark)
  expect counted.size + service.cut_off.size == service.stools.size
  if plan.room.doors.is_empty() {
    expect service.cut_off == []
    return
  }

  diners = service.stools.map(spot => Vector.of(spot.stool))
  floor = model.tiles(plan.room, bends, half_width(plan.belt) + F64(plan.counter.depth), diners)
  landings = plan.room.doors.map(door => model.landing(door, plan.room))
  (radius, slack) = (F64(plan.room.aisle) / 2.0, model.tile_reach)

  // Wherever the owner's walker can go, one that's a little slimmer can follow on the tiles.
  may_visit = model.walk(floor, landings, radius - slack, slack)
  for spot in counted {
    diner = Vector.of(spot.stool)
    expect may_visit.any(at => (at - diner).length() <= radius + 150.0 + 250.0 + slack)
  }

  // The quarter is for what a step between two tiles may cut off a corner.
  must_visit = model.walk(floor, landings, radius + 25.25, 0.0)
  for spot in service.cut_off {
    diner = Vector.of(spot.stool)
    expect not must_visit.any(at => (at - diner).length() <= radius + 25.0 + 75.0 + 250.0)
  }
}
