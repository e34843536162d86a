import ./rules/belt { Belt, ChainLength }
import ./rules/helpers { oblong, route_through }
import ./rules/plan { Plan }
import ./rules/spacing
import ./rules/vector { Vector }

// The take-up, B–C, gains on one side almost what it loses on the other.
fn jog(east: Int, south: Int) -> Plan {
  corners = [(1000, 1000), (4000, 1050), (4000, 3000), (east, 3000), (east, south), (1000, 5000)]
  Plan { ..oblong(), route: route_through(corners, take_up: 1) }
}

test "a long slide is reported, though it takes up next to nothing" {
  expect take_up(Survey(jog(7930, 5350)))
    == "Straight B–C slides 202.1 mm to lose 0.0 mm, and the last link closes the loop."
}

// The number that follows a word, or 0 if the word isn't there.
fn number_after(word: Str, sentence: Str) -> F64 {
  rest = sentence.cut_text(" {word} ").1 else return 0.0
  rest.cut(' ').0.to_float() else panic("no number follows the word")
}

test "whatever the link, the owner is told how far the belt has moved and how much it has grown" {
  in_line = [(1000, 2000), (3000, 2000), (5000, 2000), (7000, 2000), (7000, 4000), (1000, 4000)]
  var plan = oblong()
  plan.route = each(oblong().route, jog(7930, 5350).route, route_through(in_line, take_up: 1))
  drawn = Vector.of(plan.route.corners[plan.route.take_up].point())
  for tenths in 200..=2000 {
    plan.belt.link = ChainLength.units(tenths)
    survey = Survey(plan)
    chain = survey.chain else continue
    said = take_up(survey)
    moved = (survey.track.legs[plan.route.take_up].bend.corner - drawn).length()
    expect number_after("slides", said).is_near(moved, 0.0501)
    expect (number_after("add", said) - number_after("lose", said)).is_near(chain.taken_up, 0.0501)
  }
}

test "on any bend, what's said of a gap agrees with its figure and the least that was asked for" {
  belt = each(
    Belt {},
    Belt { plate: 220, gap: 10, link: 63.5 },
    Belt { plate: 300, gap: 50, link: 80.0 },
  )
  for radius in belt.least_radius()..=3000 {
    pitch = spacing.pitch_links(belt, radius)
    for links in [pitch, pitch - 1] {
      gap = spacing.gap_on_bend(belt, links, radius)
      said = clearance(gap, belt.gap, links == pitch)
      shown = said.words().list().filter_map(word => word.to_float())[0]
      expect shown.is_near(gap.abs(), 0.0501) and said.starts_with("Overlap") == (gap < 0.0)
      if said.ends_with("clear") { expect shown >= F64(belt.gap) }
      if said.ends_with("too fine a gap") { expect shown < F64(belt.gap) }
    }
  }
}
