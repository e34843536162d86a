// The stools, which are coloured by how long each waits for a plate.
import ../rules/geometry { Point }
import ../rules/numbering { Seat }
import ../rules/seating { diner_radius }
import ../rules/service { Service }
import ../rules/survey { Survey }
import ../rules/track { Pose }
import ../rules/vector { Vector }
import ../words
import ./handles
import ./numbers
import ./paths

const stool_radius = diner_radius - 45

// Runs from the green of tea, for no wait, to the red of tuna, for the longest.
pub fn wait_hue(wait: Int, longest: Int) -> Int { 135 - 110 * wait / max(longest, 1) }

pub view Seats(survey: Survey, service: Service, unit: Int) {
  var pointed_at: Int? = none
  live longest = service.longest_wait() else 0
  live handle_unit = if handles.are_enlarged { unit * 8 / 5 } else { unit }
  live places = numbers.places(service.seats, handles.discs(survey.plan, @handle_unit), survey)

  for spot in service.cut_off key spot.mark {
    <circle
      class="stool cut-off"
      role="img"
      aria-label="A seat that can't be reached"
      data-tip="Can't be reached from a door"
      cx={spot.stool.x}
      cy={spot.stool.y}
      r={stool_radius}
    />
  }
  for seat in service.seats {
    <Stool
      seat={seat}
      number_at={@places[seat.number - 1]}
      hue={wait_hue(seat.wait, @longest)}
      on.pointerenter={@pointed_at = seat.number}
      on.pointerleave={@pointed_at = none}
    />
  }
  if @pointed_at is some(number) and service.seats.get(number - 1) is some(seat) {
    <path
      class="way"
      d={way_to(seat, service, survey)}
      stroke-width={survey.plan.belt.width() + 130}
    />
  }
}

// The stretch of belt from a seat back to the kitchen.
fn way_to(seat: Seat, service: Service, survey: Survey) -> Text {
  steps = seat.distance / 50 + 1
  points = List.filled_by(steps + 1, step => {
    ridden = F64(-seat.distance * step) / F64(steps)
    paths.pair(survey.track.pose(service.along(seat.spot.mark, ridden)).at)
  })

  "M {points.join(" L ")}"
}

view Stool(seat: Seat, number_at: Point, hue: Int, ...g) {
  live setting = Vector.of(seat.spot.setting)
  live facing = Pose { at: @setting, forward: @setting - Vector.of(seat.spot.stool) }

  <g class="seat" role="img" aria-label="Seat {seat.number}, wait {words.clock(seat.wait)}" ...>
    <g class="setting" transform={paths.placement(@facing)}>
      <circle class="saucer" cx="20" cy="-40" r="48"/>
      <circle class="tea" cx="40" cy="105" r="34"/>
      <path class="chopsticks" d="M -85 -115 v 230 M -108 -115 v 230"/>
    </g>
    <circle
      class="stool"
      data-tip="Waits {words.clock(seat.wait)}, {words.metres(seat.distance)} from the kitchen"
      cx={seat.spot.stool.x}
      cy={seat.spot.stool.y}
      r={stool_radius}
      fill="oklch(0.82 0.12 {hue})"
    />
    if number_at != seat.spot.stool {
      <path
        class="number-tab"
        d={paths.line(Vector.of(seat.spot.stool), Vector.of(number_at))}
        stroke="oklch(0.82 0.12 {hue})"
      />
    }
    <text x={number_at.x} y={number_at.y}>"{seat.number}"</text>
  </g>
}
