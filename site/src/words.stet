// How figures and faults are put to the owner.
import ./rules/belt { Belt }
import ./rules/faults { Fault, whole_radius }
import ./rules/passes { least_pass }
import ./rules/plan { corner_name }
import ./rules/service { Service }
import ./rules/survey { Survey }
import ./rules/track { Bend }

// Such as "7:05", or "1:07:05".
pub fn clock(seconds: Int) -> Text {
  (hours, minutes, rest) = (seconds / 3600, seconds / 60 % 60, (seconds % 60).zero_pad(2))
  if hours > 0 { "{hours}:{minutes.zero_pad(2)}:{rest}" } else { "{minutes}:{rest}" }
}

pub fn metres(millimetres: Int) -> Text { "{(F64(millimetres) / 1000.0).to_fixed(2)} m" }

// A length of chain, which is given in hundredths of a millimetre, with one decimal or else two.
pub fn chain_figure(hundredths: Int) -> Text {
  last_digit = if hundredths % 10 == 0 { "" } else { "{hundredths % 10}" }
  "{(hundredths / 100).with_commas()}.{hundredths / 10 % 10}{last_digit}"
}

pub fn chain_mm(hundredths: Int) -> Text {
  figure = chain_figure(hundredths)
  "{figure.strip_suffix(".0") else figure} mm"
}

// Such as "3 or 4 links", or "3 links" if they're the same.
pub fn links_apart(shortest: Int, longest: Int) -> Text {
  if shortest == longest { return shortest.with_noun("link") }
  "{shortest.with_commas()} or {longest.with_noun("link")}"
}

// All that follows "Accepted." or "Rejected.". A layout that's no use has that said of it in place
// of its take-up.
pub fn verdict(survey: Survey) -> Text {
  service =
    survey.service() else return survey.faults.map(fault => explain(fault, survey)).join(" ")
  var sentences = warnings(survey)
  if why_no_use(service) is none { sentences.insert(0, take_up(survey)) }
  sentences.join(" ")
}

fn explain(fault: Fault, survey: Survey) -> Text {
  route = survey.plan.route
  match fault {
    :cannot_close => "Straight {route.straight_name(route.take_up)} can't take up the slack."
    :same_spot(corner) =>
      "Corners {corner_name(corner)} and {corner_name(route.after(corner))} are in the same spot."
    :too_tight(corner) => {
      least = survey.plan.belt.least_radius()
      "Bend {corner_name(corner)} is tighter than the {least} mm that this belt can take."
    }
    :crosses_itself(_) => "The belt crosses itself."
    :hits_pillar(pillar) => "The belt hits pillar {pillar + 1}."
    :hits_wall(_) => "The belt runs into a wall."
    :misses_kitchen => "The belt misses the kitchen."
    :grazes_kitchen => "The belt needs at least {least_pass} mm in the kitchen in one stretch."
    :door_blocked(door) => "Door {door + 1} is blocked."
  }
}

// How far a corner turns, and whether its bend had to be tightened to fit.
pub fn bend(survey: Survey, corner: Size) -> Text {
  if survey.plan.route.twin(corner) is some(twin) {
    return "It's in the same spot as {corner_name(twin)}."
  }

  radius = survey.radii[corner] else return "It's in line with its neighbours."
  turn = "It turns {survey.track.legs[corner].bend.turn.abs().to_degrees().to_fixed(0)}°"
  if radius == survey.plan.route.corners[corner].radius { return "{turn}." }
  "{turn}, and only {radius.with_commas()} mm fits."
}

// Such as "90° right, R 500". Right and left are as seen when passing the corners in order.
pub fn arc(bend: Bend) -> Text {
  side = if bend.turn > 0.0 { "right" } else { "left" }
  degrees = bend.turn.abs().to_degrees().to_fixed(1).replace(".0", "")
  "{degrees}° {side}, R {whole_radius(bend) else 0}"
}

// The spacing errs on the safe side, so it may turn down a gap that's a little over the least.
pub fn clearance(gap: F64, least: Int, is_enough: Bool) -> Text {
  if is_enough { return "{gap.to_fixed(1)} mm clear" }
  if gap < 0.0 {
    "Overlap by {gap.abs().to_fixed(1)} mm"
  } else if gap < F64(least) - 0.05 {
    "{gap.to_fixed(1)} mm is too fine a gap"
  } else {
    "{gap.to_fixed(1)} mm is too near the limit"
  }
}

// What the take-up straight did to close the loop.
fn take_up(survey: Survey) -> Text {
  chain = survey.chain() else return ""
  straight = survey.plan.route.straight_name(survey.plan.route.take_up)
  if chain.slide.abs() < 0.05 and chain.taken_up.abs() < 0.05 {
    return "The loop closes as drawn, with no slack for {straight}."
  }

  (slide, amount) = (chain.slide.abs().to_fixed(1), chain.taken_up.abs().to_fixed(1))
  verb = if chain.taken_up > 0.0 { "add" } else { "lose" }
  "Straight {straight} slides {slide} mm to {verb} {amount} mm, and the last link closes the loop."
}

// All that the owner should know about a layout that keeps the rules.
pub fn warnings(survey: Survey) -> List<Text> {
  service = survey.service() else return []
  [why_no_use(service), cut_off(service), too_many_plates(service, survey.plan.belt)].filter_map(
    warning => warning
  )
}

fn why_no_use(service: Service) -> Text? {
  if service.stools.is_empty() { return "But there's no room for a seat along the counter." }
  if service.laps > 0 { return none }
  "But a plate goes stale before it finishes one lap. Speed up the belt, or shorten the loop."
}

fn cut_off(service: Service) -> Text? {
  count = service.cut_off.size
  if count == 0 { none } else { "But {count.with_noun("seat")} can't be reached." }
}

fn too_many_plates(service: Service, belt: Belt) -> Text? {
  count = service.plates.size
  if belt.is_filled or count == belt.plates_wanted { return none }
  "But there's room for only {count.with_commas()} of the {belt.plates_wanted.with_commas()} plates."
}

expect [0, 59, 425, 3600, 4025].map(clock) == ["0:00", "0:59", "7:05", "1:00:00", "1:07:05"]
expect [0, 7620, 8000, 1_516_380].map(chain_mm) == ["0 mm", "76.2 mm", "80 mm", "15,163.8 mm"]
expect [3175, 2005, 1_717_675].map(chain_mm) == ["31.75 mm", "20.05 mm", "17,176.75 mm"]
expect [links_apart(1, 1), links_apart(1, 2)] == ["1 link", "1 or 2 links"]
expect links_apart(1703, 1704) == "1,703 or 1,704 links"
