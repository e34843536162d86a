import math { tau }
import random
import ./belt { Belt, ChainLength, Direction }
import ./comparison { checked_survey }
import ./helpers { box, oblong, route_through, stepped_box }
import ./plan { Corner, Counter, Door, Kitchen, Loop, Pillar, Room, Wall }
import ./vector { Vector }

fn served(plan: Plan) -> Service { Survey(plan).service() else panic("the layout was rejected") }

test "the oblong's figures are those worked out by hand" {
  service = served(oblong())

  // It's 199 links of 76.2 mm. Two links are a chord of 151.8 mm on its bends, and 152 are needed.
  expect service.pitch == 3 and service.plates.size == 66
  expect service.lap_seconds == 190 and service.laps == 14

  // The first seat is 250 mm from the kitchen, and the next is 600 mm further on.
  expect service.seats[..3].map(seat => seat.wait) == [3, 11, 18]
  expect service.seats.all(seat => seat.spot.stool.x >= 2250)
}

test "reversing the belt keeps the seats, and turns the last into the first" {
  var plan = oblong()
  clockwise = served(plan).seats
  plan.belt.direction = :anticlockwise
  anticlockwise = served(plan).seats
  expect anticlockwise.map(seat => seat.spot) == clockwise.reversed().map(seat => seat.spot)
  expect clockwise[0].spot.stool.y < 2000 and anticlockwise[0].spot.stool.y > 4000

  // The belt is out of the kitchen for 12 m less two of 500 mm, and half a circle.
  expect (clockwise[0].distance + anticlockwise[clockwise.size - 1].distance - 11_571).abs() <= 20
}

test "clockwise is as seen from above, whichever way round the loop was drawn" {
  var plan = oblong()
  plan.route.corners.reverse()
  expect served(plan).seats[0].spot.stool.y < 2000
}

test "a loop that never leaves the kitchen is accepted, and seats nobody" {
  var plan = oblong()
  plan.room.kitchen.width = 9000
  expect served(plan).seats.is_empty() and served(plan).longest_wait() is none
}

test "a rejected layout has every fault listed, and no figures" {
  var plan = oblong()
  plan.room.kitchen.width = 500
  plan.room.pillars = [
    Pillar { x: 4000, y: 3000, size: 400 },
    Pillar { x: 4000, y: 4000, size: 400 },
  ]
  plan.route.corners[2].radius = 100
  survey = Survey(plan)
  expect survey.faults is [:hits_pillar(1), :misses_kitchen, :too_tight(2)]
  expect not survey.is_accepted()
}

test "a curl that's little wider than the tightest bend crosses itself" {
  curl = [(1000, 2000), (5000, 2000), (5000, 1740), (4740, 1740), (4740, 4000), (1000, 4000)]
  kitchen = Kitchen { x: 0, y: 0, width: 2000, depth: 8000 }
  survey = Survey(Plan {
    room: Room { width: 10_000, depth: 8000, kitchen },
    route: route_through(curl, radius: 130, take_up: 5),
    belt: Belt { plate: 150, gap: 8, link: 80.0 },
  })

  expect survey.faults is [:crosses_itself(_)] and not survey.is_accepted()
}

// With 76.2 mm links the oblong's west straight slides 11 mm west, or else 27 mm east. With 100 mm
// links it slides 21 mm east, or else 29 mm west.
test "a pillar is judged against the belt once the take-up has slid" {
  var plan = oblong()

  // As drawn, the belt's edge is at x = 914, and this pillar ends at x = 910.
  plan.room.pillars = [Pillar { x: 710, y: 3000, size: 400 }]
  expect Survey(plan).faults == [] and Survey(plan).chain()?.links == some(198)

  // Its other edge is at x = 1,086, and this one starts at x = 1,100.
  plan.room.pillars.push(Pillar { x: 1300, y: 3000, size: 400 })
  expect Survey(plan).faults == [:hits_pillar(0)]

  // This one overlaps the belt as it's drawn, which then slides clear.
  plan.room.pillars = [Pillar { x: 730, y: 3000, size: 400 }]
  plan.belt.link = 100.0
  expect Survey(plan).faults == []
}

test "the kitchen is judged against the belt once the take-up has slid" {
  var plan = oblong()
  plan.room.kitchen.width = 995
  expect Survey(plan).faults == []
  (plan.room.kitchen.width, plan.belt.link) = (1010, 100.0)
  expect Survey(plan).faults == [] and Survey(plan).chain()?.links == some(152)

  // This pillar is in the way of the longer slide.
  plan.room.pillars = [Pillar { x: 700, y: 3000, size: 400 }]
  expect Survey(plan).faults == [:misses_kitchen]
}

test "the spacing is for the radius that's left once the take-up has slid" {
  // The ends are half circles of 190 mm, on which two 80 mm links would do. Sliding the north
  // straight 13.9 mm south, to lose 15.8 mm, tightens them to 183 mm.
  ends = [(1000, 2000), (6951, 2000), (6951, 2380), (1000, 2380)]
  belt = Belt { plate: 150, gap: 5, link: 80.0 }
  survey = Survey(Plan { ..oblong(), route: route_through(ends, radius: 190), belt })
  expect survey.radii == [183, 183, 183, 183]
  expect survey.service()?.pitch == some(3)
}

test "a bend with straight on both sides has its radius, whichever way round it's lettered" {
  var plan = stepped_box(4100, 500)
  survey = checked_survey(plan)
  chain = survey.chain() else panic("it didn't close")
  expect survey.radii == [500, 500, 500, 300, 300, 500, 500, 500] and chain.links == 246

  // These are E–F and F–G.
  expect chain.straights[4] == 10_000 and chain.straights[5] == 60_000
  plan.route.corners.reverse()
  expect checked_survey(plan).radii == survey.radii.reversed()
}

test "a sharp corner can't be slipped in by putting two corners in one spot" {
  var plan = oblong()
  corner = each(0..4)
  plan.route.corners.insert(corner, copy plan.route.corners[corner])
  plan.route.take_up = (corner + 3) % 5
  expect checked_survey(plan).faults.has(:same_spot(corner))
}

test "three corners in one spot are two faults, and a tight bend elsewhere is still listed" {
  tripled = [(1000, 2000), (7000, 2000), (7000, 5000), (4000, 5000), (4000, 5000), (4000, 5000)]
  var plan = Plan { ..box(), route: route_through(tripled[..] + [(1000, 5000)], take_up: 1) }
  plan.route.corners[0].radius = 100
  expect checked_survey(plan).faults == [:same_spot(3), :same_spot(4), :too_tight(0)]
}

test "a belt that doubles straight back is rejected" {
  spike = [(1000, 2000), (9000, 2000), (7000, 2000), (7000, 4000), (1000, 4000)]
  expect Survey(Plan { ..oblong(), route: route_through(spike, take_up: 4) }).faults
    .has(:too_tight(1))
}

type Spoke = Int where 2 <= it <= 20
type Slack = Int where 0 <= it <= 300

// A star round the middle of the room. Most are accepted, and many have narrow inlets.
fn star(spokes: [(Spoke, Slack)], belt: Belt) -> Plan {
  corners = List.filled_by(spokes.size, i => {
    (reach, slack) = spokes[i]
    at = (Vector.toward(tau * F64(i) / F64(spokes.size)) * F64(reach * 150)).rounded()
    Corner { x: 4000 + at.x, y: 4000 + at.y, radius: belt.least_radius() + slack }
  })

  kitchen = Kitchen { x: 4000, y: 3500, width: 4000, depth: 1000 }
  pillars = [Pillar { x: 2500, y: 2500, size: 500, is_round: true }]
  room = Room { width: 8000, depth: 8000, kitchen, pillars }
  Plan { room, route: Loop { corners, take_up: 0 }, belt }
}

// The model says whether it should be accepted. The rest looks only at where the plates are drawn,
// and uses none of the rules that put them there.
test "a star is judged as the model says, and no plate touches another or the pillar" (
  more: [(Spoke, Slack)],
  belt: Belt,
  ridden: u16,
) {
  spokes: List<(Spoke, Slack)> = [(18, 0), (12, 0), (18, 0)]
  survey = checked_survey(star(spokes + more[..min(more.size, 7)], belt))
  service = survey.service() else return
  plates = service.plate_poses(F64(ridden))
  for i, plate in plates {
    expect (plate.at - Vector { x: 2500.0, y: 2500.0 }).length() > 250.0 + F64(belt.plate) / 2.0
    expect plates[..i].all(
      other => (other.at - plate.at).length() >= F64(belt.plate + belt.gap) - 0.01
    )
  }
}

test "the number of plates changes nothing else, and however many are wanted, none touch" (
  belt: Belt,
  ridden: u16,
) {
  filled = Survey(Plan { ..box(), belt: Belt { ..belt, is_filled: true } })
  counted = checked_survey(Plan { ..box(), belt: Belt { ..belt, is_filled: false } })
  expect counted.faults == filled.faults and counted.chain() == filled.chain()
  full = filled.service() else panic("the box was rejected")
  service = counted.service() else panic("the box was rejected")
  expect Service { ..service, plates: full.plates, spread: none } == full
  expect service.plates.size == min(belt.plates_wanted, full.plates.size)

  plates = service.plate_poses(F64(ridden))
  for i, plate in plates {
    next = plates[(i + 1) % plates.size]
    expect plates.size == 1 or (next.at - plate.at).length() >= F64(belt.plate + belt.gap) - 0.01
  }
}

test "on any belt, a curl is a crossing and a hairpin isn't" (belt: Belt, slack: Slack) {
  radius = belt.least_radius() + slack
  (x, y) = (5000 - 2 * radius, 2000 - 2 * radius)
  curl = [(1000, 2000), (5000, 2000), (5000, y), (x, y), (x, 4000), (1000, 4000)]
  curled = Plan { ..oblong(), route: route_through(curl, radius: radius, take_up: 5), belt }
  expect checked_survey(curled).faults is [:crosses_itself(_)]

  hairpin = [(1000, y), (7000, y), (7000, 2000), (1000, 2000)]
  turned = Plan { ..oblong(), route: route_through(hairpin, radius: radius, take_up: 3), belt }
  expect checked_survey(turned).faults == []
}

fn between(edit dice: random.Rng, least: Int, most: Int) -> Int {
  least + dice.below(most - least + 1)
}

// A star or an L, in a room whose every measurement is random, and near enough to matter.
fn random_plan(seed: Int) -> Plan {
  var dice = random.new(seed)
  belt = Belt {
    plate: between(edit dice, 100, 300),
    gap: between(edit dice, 1, 50),
    link: ChainLength.units(between(edit dice, 2000, 20_000)),
    speed: between(edit dice, 10, 300),
    direction: if dice.below(2) == 0 { :clockwise } else { :anticlockwise },
  }

  var spokes = List<(Spoke, Slack)>()
  for _ in 0..between(edit dice, 3, 8) { spokes.push((between(edit dice, 4, 20), dice.below(301))) }
  var plan = star(spokes, belt)
  if dice.below(4) == 0 {
    (x, y) = (between(edit dice, 1200, 5800), between(edit dice, 1200, 5800))
    ell = [(1000, 1000), (x, 1000), (x, y), (6000, y), (6000, 6000), (1000, 6000)]
    plan.route = route_through(ell, radius: between(edit dice, 100, 900))
  }

  if dice.below(8) == 0 { plan.route.corners[0].radius = between(edit dice, 50, 250) }
  if dice.below(2) == 0 { plan.route.corners.reverse() }
  if dice.below(6) == 0 { plan.route.corners.swap(0, 1) }
  plan.route.take_up = dice.below(plan.route.corners.size)
  plan.counter = Counter {
    depth: between(edit dice, 300, 800),
    seat_width: between(edit dice, 500, 1200),
  }

  (plan.room.width, plan.room.depth) =
    (between(edit dice, 6000, 9000), between(edit dice, 6000, 9000))
  plan.room.kitchen = Kitchen {
    x: between(edit dice, 3000, 5000),
    y: between(edit dice, 2000, 4500),
    width: between(edit dice, 500, 3000),
    depth: between(edit dice, 500, 3000),
  }

  plan.room.pillars.clear()
  for _ in 0..dice.below(4) {
    (x, y, size) = (dice.below(8000), dice.below(8000), between(edit dice, 100, 1000))
    plan.room.pillars.push(Pillar { x, y, size, is_round: dice.below(2) == 0 })
  }

  plan
}

test "any room is judged as the model says" (seed: Int) { _ = checked_survey(random_plan(seed)) }

// Otherwise the test above could pass without ever meeting one of the rules.
test "random rooms are often accepted, and often rejected for each reason alone" {
  verdicts = List.filled_by(1000, seed => Survey(random_plan(seed)).faults)
  expect verdicts.count(faults => faults is []) >= 200
  expect verdicts.count(faults => faults is [:cannot_close]) >= 5
  expect verdicts.count(faults => faults is [:too_tight(_)]) >= 5
  expect verdicts.count(faults => faults is [:crosses_itself(_)]) >= 5
  expect verdicts.count(faults => faults is [:hits_pillar(_)]) >= 5
  expect verdicts.count(faults => faults is [:hits_wall(_)]) >= 5
  expect verdicts.count(faults => faults is [:misses_kitchen]) >= 5
  expect verdicts.count(faults => faults is [:grazes_kitchen]) >= 5
}

fn random_plan_with_doors(seed: Int) -> Plan {
  var plan = random_plan(seed), dice = random.new(~seed)
  plan.room.aisle = between(edit dice, 450, 1200)
  for _ in 0..max(dice.below(5), 1) {
    (wall, width) = (Wall.all[dice.below(4)], between(edit dice, 700, 2000))
    half = (width + 1) / 2
    position = between(edit dice, half, plan.room.wall_length(wall) - half)
    plan.room.doors.push(Door { wall, position, width })
  }

  plan
}

test "any room with doors is judged as the model says" (seed: Int) {
  set_time_limit(120s)
  _ = checked_survey(random_plan_with_doors(seed))
}

test "random doors are often clear, often all that's wrong, and often reach only some seats" {
  surveys = List.filled_by(300, seed => Survey(random_plan_with_doors(seed)))
  expect surveys.count(survey => survey.faults is []) >= 30
  expect surveys.count(survey => survey.faults is [:door_blocked(_)]) >= 15
  expect surveys
      .filter_map(it => it.service())
      .count(it => it.seats.size > 0 and it.cut_off.size > 0)
    >= 15
}

type Reach = Int where 0 <= it <= 400

// The kitchen has the box's west end. A bay, whose end is a half circle, reaches back toward it.
test "however far a bay dips into the kitchen, the waits are as the model says" (
  radius: Slack,
  reach: Reach,
  is_reversed: Bool,
) {
  (west, south) = (2005 - reach / 4, 3400 + 4 * radius)
  bay = [(7000, 3000), (west, 3000), (west, south), (7000, south)]
  corners = [(1000, 2000), (7000, 2000)] + bay[..] + [(7000, 6000), (1000, 6000)]
  var plan = Plan { ..box(), route: route_through(corners, radius: 1000, take_up: 7) }
  if is_reversed { plan.belt.direction = :anticlockwise }
  expect checked_survey(plan).faults == []
}

fn box_with(kitchen: Kitchen) -> Plan { Plan { ..box(), room: Room { ..box().room, kitchen } } }

test "a pass counts from 450 mm, wherever it falls among the marks" {
  for width in 1100..1500 by 3 {
    // The belt comes in by the kitchen's south side, and leaves by its east, both on bend A.
    survey = checked_survey(box_with(Kitchen { x: 0, y: 0, width, depth: 2300 }))
    pass = 500.0 * ((F64(1500 - width) / 500.0).acos() - (200.0 / 500.0).asin())
    if pass < 450.0 { expect survey.faults == [:grazes_kitchen] }
    if pass >= 460.0 { expect survey.faults == [] }
  }
}

test "a pass is whole though the marks start in the middle of it" {
  // The first mark is at (1000, 2500), with some 250 mm of the pass on either side.
  expect checked_survey(box_with(Kitchen { x: 0, y: 2250, width: 2000, depth: 500 })).faults == []
}

test "short passes aren't added together" {
  // Bends A and B each have 363 mm in the kitchen, and the straight between them is outside
  // it.
  kitchen = Kitchen { x: 1100, y: 2010, width: 5800, depth: 500 }
  expect checked_survey(box_with(kitchen)).faults == [:grazes_kitchen]
}

test "a belt along the kitchen's edge is in it, and one that drifts off it isn't" {
  var plan = box_with(Kitchen { x: 3000, y: 5000, width: 2000, depth: 1000 })
  expect checked_survey(plan).faults == []

  // Where it meets the kitchen, the south straight is now some 0.3 to 0.7 mm short of it.
  plan.route.corners[3].y = 4999
  expect checked_survey(plan).faults == [:grazes_kitchen]
}

test "seats that face a pass have no wait" {
  // The kitchen is inside the loop, and reaches the middle of the north straight.
  seats = served(box_with(Kitchen { x: 2000, y: 2000, width: 3000, depth: 1000 })).seats
  facing = seats.filter(seat => seat.spot.stool.y < 2000 and 2000 <= seat.spot.stool.x <= 5000)
  expect facing.size == 5 and facing.all(seat => seat.wait == 0)
}

test "plates go on in the pass that counts, though a graze comes first" {
  // Bend A grazes the kitchen for 322 mm, and the belt comes back to it on the east straight.
  var plan = box_with(Kitchen { x: 1100, y: 2020, width: 7000, depth: 1500 })
  plan.belt.direction = each(Direction.all)
  survey = checked_survey(plan)
  service = survey.service() else panic("the layout was rejected")
  expect survey.marks.points[service.exit].x > 6000
}

type Obstacle = pillar_inside | pillar_outside | wall | kitchen_edge | tight_bends

// Puts something this far from the box's take-up, which one of its slides may run into.
fn obstructed(obstacle: Obstacle, spare: Int) -> Plan {
  var plan = box()
  edge = plan.belt.half_width() + spare
  match obstacle {
    :pillar_inside => plan.room.pillars = [Pillar { x: 6800 - edge, y: 3500, size: 400 }]
    :pillar_outside => plan.room.pillars = [Pillar { x: 7200 + edge, y: 3500, size: 400 }]
    :wall => plan.room.width = 7000 + edge
    :kitchen_edge => plan.room.kitchen = Kitchen {
      x: 7000 - spare,
      y: 3000,
      width: 900,
      depth: 900,
    }
    :tight_bends => {
      south = 2000 + 2 * plan.belt.least_radius() + spare
      plan.route = route_through([(1000, 2000), (7000, 2000), (7000, south), (1000, south)])
    }
  }

  plan
}

test "whatever is near the take-up, it takes the shorter slide unless only the longer is accepted" {
  obstacle = each(Obstacle.all)
  var longer_slides = 0
  for link in [60, 75, 80, 90, 100, 110, 120] {
    for spare in [-20, -5, 0, 5, 20] {
      var plan = obstructed(obstacle, spare)
      plan.belt.link = ChainLength.units(100 * link)
      survey = checked_survey(plan)
      taken_up = survey.chain()?.taken_up else panic("it didn't close")
      if taken_up.abs() > F64(link) / 2.0 { longer_slides += 1 }
    }
  }

  expect longer_slides > 0
}
