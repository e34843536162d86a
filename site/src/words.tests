import ./rules/belt { ChainLength }
import ./rules/helpers { box, oblong, route_through }
import ./rules/plan { Corner, Kitchen, Plan }
import ./rules/spacing
import ./rules/vector { Vector }

// The take-up, B–C, gains on one side almost what it loses on the other.
fn jog(east: Int, south: Int) -> Plan {
  corners = [(1000, 1000), (4000, 1050), (4000, 3000), (east, 3000), (east, south), (1000, 5000)]
  Plan { ..oblong(), route: route_through(corners, take_up: 1) }
}

test "a long slide is reported, though it takes up next to nothing" {
  expect take_up(Survey(jog(7930, 5350)))
    == "Straight B–C slides 202.1 mm to lose 0.0 mm, and the last link closes the loop."
}

// The number that follows a word, or 0 if the word isn't there.
fn number_after(word: Str, sentence: Str) -> F64 {
  rest = sentence.cut_text(" {word} ").1 else return 0.0
  rest.cut(' ').0.to_float() else panic("no number follows the word")
}

test "whatever the link, the owner is told how far the belt has moved and how much it has grown" {
  in_line = [(1000, 2000), (3000, 2000), (5000, 2000), (7000, 2000), (7000, 4000), (1000, 4000)]
  var plan = oblong()
  plan.route = each(oblong().route, jog(7930, 5350).route, route_through(in_line, take_up: 1))
  drawn = Vector.of(plan.route.corners[plan.route.take_up].point())
  for tenths in 200..=2000 {
    plan.belt.link = ChainLength.units(10 * tenths)
    survey = Survey(plan)
    chain = survey.chain() else continue
    said = take_up(survey)
    moved = (survey.track.legs[plan.route.take_up].bend.corner - drawn).length()
    expect number_after("slides", said).is_near(moved, 0.0501)
    expect (number_after("add", said) - number_after("lose", said)).is_near(chain.taken_up, 0.0501)
  }
}

test "on any bend, what's said of a gap agrees with its figure and the least that was asked for" {
  belt = each(
    Belt {},
    Belt { plate: 220, gap: 10, link: 63.5 },
    Belt { plate: 300, gap: 50, link: 80.0 },
  )
  for radius in belt.least_radius()..=3000 {
    pitch = spacing.pitch_links(belt, radius)
    for links in [pitch, pitch - 1] {
      gap = spacing.gap_on_bend(belt, links, radius)
      said = clearance(gap, belt.gap, links == pitch)
      shown = said.words().list().filter_map(word => word.to_float())[0]
      expect shown.is_near(gap.abs(), 0.0501) and said.starts_with("Overlap") == (gap < 0.0)
      if said.ends_with("clear") { expect shown >= F64(belt.gap) }
      if said.ends_with("too fine a gap") { expect shown < F64(belt.gap) }
    }
  }
}

// Turns a plan whose room is square, and has no pillars, a quarter clockwise.
fn turn(edit plan: Plan) {
  side = plan.room.width
  for edit corner in plan.route.corners { (corner.x, corner.y) = (side - corner.y, corner.x) }
  Kitchen { x, y, width, depth } = copy plan.room.kitchen
  plan.room.kitchen = Kitchen { x: side - y - depth, y: x, width: depth, depth: width }
}

test "wherever two corners share a spot, the owner is told so, whichever way the room faces" {
  // Corners B, E and G are in line with their neighbours, and the belt is slanted at E.
  drawn = [
    (1000, 2000), (4000, 2000), (7000, 2000), (7000, 4000), (6000, 5000), (5000, 6000),
    (3000, 6000), (1000, 6000),
  ]
  var plan = Plan { ..box(), route: route_through(drawn) }
  plan.room.depth = plan.room.width

  // The last place puts a twin of A at the end of the list.
  place = each(0..=drawn.size)
  plan.route.corners.insert(place, Corner { ..plan.route.corners[place % drawn.size], radius: 300 })
  next = plan.route.after(place)
  (one, other) = (corner_name(place), corner_name(next))
  for take_up in 0..plan.route.corners.size {
    plan.route.take_up = take_up
    var verdicts = Set<Text>()
    for _ in 0..4 {
      survey = Survey(plan)
      said = verdict(survey)
      expect not survey.is_accepted()
        and said.contains("Corners {one} and {other} are in the same spot.")
      expect not said.contains("Bend {one}") and not said.contains("Bend {other}")
      verdicts.add(
        "{said} {survey.chain()?.links else 0} {bend(survey, place)} {bend(survey, next)}"
      )
      turn(edit plan)
    }

    expect verdicts.size == 1
  }
}

type Hundredths = Int where 2000 <= it <= 20_000

// Reads a length such as "17,145.5 mm".
fn hundredths_in(shown: Str) -> Int? {
  (whole, fraction) = shown.replace(",", "").replace(" mm", "").cut('.')
  "{whole}{(fraction else "").pad_end(2, fill: '0')}".to_int()
}

// The link starts as text, so that this doesn't rely on the type that keeps it.
test "any link to a hundredth gives a loop, a spacing and a lap of just that link" (
  hundredths: Hundredths,
) {
  typed = "{hundredths / 100}.{(hundredths % 100).zero_pad(2)}"
  expect ChainLength.read("{typed}5") is none
  var plan = box()
  plan.belt.link = ChainLength.read(typed) else panic("{typed} was refused")
  survey = Survey(plan)
  service = survey.service() else panic("it was rejected")
  chain = service.chain
  length = F64(chain.links * hundredths) / 100.0
  expect survey.track.length().is_near(length, 0.001)
  expect F64(service.lap_seconds).is_near(length / 80.0, 0.5001)
  expect hundredths_in(chain_mm(chain.link.units)) == some(Int(hundredths))
  expect hundredths_in(chain_mm(chain.length())) == some(chain.links * hundredths)

  // On a radius of 500 mm, a chord of 158 mm is an arc of 158.66 mm, or 158.67 by the formula.
  expect (service.pitch - 1) * hundredths < 15_867 <= service.pitch * hundredths
}
