// What the owner takes hold of to reshape the loop.
import ../editor
import ../rules/chain
import ../rules/geometry { Point }
import ../rules/plan { Plan, corner_name }
import ../rules/survey { Survey }
import ../rules/track { Bend, Leg }
import ./grip { Grip, Hit }
import ./numbers { Disc }
import ./paths

// On a phone, media.css draws the handles at 8/5 of their size.
const phone = "(max-width: 38rem)"

pub var are_enlarged = Window.matches_media(phone)

task watch_width {
  loop {
    await Window.wait_for(["resize"])
    @are_enlarged = Window.matches_media(phone)
  }
}

fn straight_path(leg: Leg) -> Text { paths.line(leg.bend.end(), leg.pose(leg.length()).at) }

pub view Straights(survey: Survey) {
  for index, leg in survey.track.legs key index {
    <Grip
      part={:straight(index)}
      class="straight"
      aria-label="Straight {survey.plan.route.straight_name(index)}"
    >
      <path data-hit={Hit.rim} d={straight_path(leg)} stroke-width={survey.plan.belt.width() + 90}/>
    </Grip>
  }
}

// The frame that the take-up straight slides on, with its name on the staff's side.
pub view TakeUp(survey: Survey, unit: Int) {
  live leg = survey.track.legs[survey.plan.route.take_up]
  live middle = @leg.pose(@leg.bend.length() + @leg.straight / 2.0)
  live inward =
    @middle.forward.turned_right() * (if survey.track.is_clockwise() { 1.0 } else { -1.0 })
  live label_at = @middle.at + @inward * F64(survey.plan.belt.half_width() + 60 + unit)

  // Text is turned by no more than a quarter, so that it's never upside down.
  live tilt = (@middle.forward.heading().to_degrees() + 90.0).floor_mod(180.0) - 90.0

  <g class="take-up">
    <path d={straight_path(@leg)} stroke-width={survey.plan.belt.width() + 90}/>
    <text transform="translate({paths.pair(@label_at)}) rotate({@tilt})">"take-up"</text>
  </g>
}

fn letter_radius(unit: Int) -> Int { unit * 6 / 5 }
fn diamond_radius(unit: Int) -> Int { unit * 4 / 5 }

// What the handles below cover, with their outlines.
pub fn discs(plan: Plan, unit: Int) -> List<Disc> {
  (kitchen, outline) = (plan.room.kitchen.box(), unit / 6)
  var covered: List<Disc> = [
    Disc { centre: Point { x: kitchen.right, y: kitchen.bottom }, radius: unit },
  ]
  for leg in chain.drawn_track(plan.route).legs {
    covered.push(Disc { centre: leg.bend.corner.rounded(), radius: letter_radius(unit) + outline })
    if leg.bend.is_straight() { continue }
    covered.push(Disc {
      centre: leg.bend.centre().rounded(),
      radius: diamond_radius(unit) + outline,
    })
  }

  covered
}

// Handles go by the loop as it was drawn, so that they don't twitch as the take-up slides.
pub view Handles(plan: Plan, unit: Int) {
  live legs = chain.drawn_track(plan.route).legs
  live kitchen = plan.room.kitchen.box()

  <Grip
    part={:kitchen_size}
    class="handle kitchen-size"
    aria-label="Kitchen size"
    transform="translate({@kitchen.right} {@kitchen.bottom})"
  >
    <circle class="reach" data-hit={Hit.rim} r={unit}/>
    <rect data-hit={Hit.shape} x={-unit / 2} y={-unit / 2} width={unit} height={unit}/>
  </Grip>
  for index, leg in @legs key index {
    if not leg.bend.is_straight() and not is_in_the_way(index, @legs, unit) {
      <BendHandle index={index} bend={leg.bend} unit={unit}/>
    }
  }
  for index, corner in plan.route.corners key index {
    <Grip
      part={:corner(index)}
      id="corner-{index}"
      class="handle corner"
      aria-label="Corner {corner_name(index)}"
      transform="translate({corner.x} {corner.y})"
    >
      <circle class="reach" data-hit={Hit.rim} r={unit}/>
      <circle data-hit={Hit.shape} r={letter_radius(unit)}/>
      <text>{corner_name(index)}</text>
    </Grip>
  }
}

// The two bends of a half circle have the same centre, so one gives way when the other's chosen.
fn is_in_the_way(index: Size, legs: [Leg], unit: Int) -> Bool {
  chosen = editor.chosen_corner else return false
  chosen != index
    and (legs[chosen].bend.centre() - legs[index].bend.centre()).length() < F64(2 * unit)
}

// A diamond at the bend's centre, with a spoke to the belt.
view BendHandle(index: Size, bend: Bend, unit: Int) {
  live is_chosen = editor.chosen_corner == some(index)
  live centre = bend.centre()
  live size = diamond_radius(unit)

  <g class="guides" class.shown={@is_chosen}>
    <path d="{paths.line(bend.start(), bend.corner)} L {paths.pair(bend.end())}"/>
    <path d={paths.line(@centre, bend.pose(0.5).at)}/>
    if @is_chosen {
      <circle cx={@centre.x} cy={@centre.y} r={bend.radius}/>
    }
  </g>
  <Grip
    part={:bend(index)}
    class="handle bend"
    aria-label="Bend {corner_name(index)}"
    transform="translate({paths.pair(@centre)})"
  >
    <circle class="reach" data-hit={Hit.rim} r={@size}/>
    <path data-hit={Hit.shape} d="M 0 {-@size} L {@size} 0 L 0 {@size} L {-@size} 0 Z"/>
  </Grip>
}
