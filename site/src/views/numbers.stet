// Where each seat's number is written. A handle has to stay where it is, so the number gives way.
import math { tau }
import ../rules/geometry { Box, Point, Shape }
import ../rules/numbering { Seat }
import ../rules/survey { Survey }
import ../rules/vector { Vector }

// The floor that a handle covers.
pub data Disc { centre: Point, radius: Int }

// A digit's size, with a little to spare.
const half_width = 60
const half_height = 90

// A number is in the middle of its stool, or else in the nearest place where it can be read.
pub fn places(seats: [Seat], handles: [Disc], survey: Survey) -> List<Point> {
  var places = seats.map(seat => seat.spot.stool)
  for index, seat in seats {
    if is_covered(extent(seat, places[index]), handles) {
      places[index] = clear_place(seat, places, handles, survey)
    }
  }

  places
}

fn extent(seat: Seat, at: Point) -> Box {
  half = half_width * "{seat.number}".size
  Box { left: at.x - half, top: at.y - half_height, right: at.x + half, bottom: at.y + half_height }
}

fn is_covered(box: Box, handles: [Disc]) -> Bool {
  handles.any(disc => Shape { core: box }.is_hit_by(disc.centre, disc.radius))
}

// Tries ever wider rings round the stool, each from behind the diner.
fn clear_place(seat: Seat, places: [Point], handles: [Disc], survey: Survey) -> Point {
  stool = Vector.of(seat.spot.stool)
  behind = (stool - Vector.of(seat.spot.setting)).heading()
  others = places[..seat.number - 1] + places[seat.number..]
  for distance in 25..=1000 by 25 {
    for turn in 0..16 {
      at = (stool + Vector.toward(behind + tau * F64(turn) / 16.0) * F64(distance)).rounded()
      box = extent(seat, at)
      if not is_covered(box, handles) and is_vacant(box, at, others, survey) { return at }
    }
  }

  seat.spot.stool
}

// It's off the walls, the pillars, the belt and the other numbers.
fn is_vacant(box: Box, at: Point, others: [Point], survey: Survey) -> Bool {
  (room, shape, reach) = (survey.plan.room, Shape { core: box }, box.right - at.x + half_height / 2)
  room.floor().holds(at, reach)
    and not room.pillars.any(pillar => pillar.shape().is_hit_by(at, reach))
    and not others.any(other => shape.is_hit_by(other, reach))
    and survey.marks.hit(shape, survey.plan.belt.half_width()) is none
}
