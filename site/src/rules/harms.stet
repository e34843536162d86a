// What must never happen to the owner. The claims are written from the owner's own measurements,
// and use none of the helpers that the rules share with their claims. Each subject has a part in
// harms/, and this file has the measurements that they share.
//
// A page that rejected every layout, or seated nobody, would do none of that harm. So the parts
// also claim that it isn't too strict, and there they allow up to 3 mm for rounding.
import ./aisles
import ./belt { Belt }
import ./faults { Fault }
import ./geometry { Point, Shape }
import ./grid { Course, Flood }
import ./landings { Landing }
import ./numbering { Seat }
import ./passes
import ./plan { Door, Kitchen, Pillar, Plan, Room }
import ./seating { Spot }
import ./spacing
import ./service { Service }
import ./survey { Survey }
import ./vector { Vector }

part harms/belt
part harms/diners
part harms/doors
part harms/passes
part harms/plates
part harms/walks

spec fn squared_distance(a: Point, b: Point) -> Int {
  (a.x - b.x) * (a.x - b.x) + (a.y - b.y) * (a.y - b.y)
}

// Whether a circle that's this wide would overlap the pillar.
spec fn strikes(pillar: Pillar, centre: Point, width: Int) -> Bool {
  // These are doubled, so that halves stay whole.
  (across, down) = (2 * (centre.x - pillar.x).abs(), 2 * (centre.y - pillar.y).abs())
  if pillar.is_round {
    across * across + down * down < (pillar.size + width) * (pillar.size + width)
  } else {
    (past_side, past_end) = (max(across - pillar.size, 0), max(down - pillar.size, 0))
    past_side * past_side + past_end * past_end < width * width
  }
}

spec fn is_indoors(room: Room, centre: Point, width: Int) -> Bool {
  width <= 2 * centre.x <= 2 * room.width - width
    and width <= 2 * centre.y <= 2 * room.depth - width
}

spec fn squared_distance_from_kitchen(kitchen: Kitchen, point: Point) -> Int {
  across = max(max(kitchen.x - point.x, point.x - kitchen.x - kitchen.width), 0)
  down = max(max(kitchen.y - point.y, point.y - kitchen.y - kitchen.depth), 0)
  across * across + down * down
}

proof fn clear_of_its_shape(pillar: Pillar, centre: Point, radius: Int, width: Int) {
  require 0 <= width <= 2 * radius, radius <= 1000, not pillar.shape().is_hit_by(centre, radius)
  claim not strikes(pillar, centre, width)

  spec shape = pillar.shape()
  spec across = shape.core.gap_across(centre)
  spec down = shape.core.gap_down(centre)
  if not pillar.is_round {
    smaller_square(2 * across, max(2 * (centre.x - pillar.x).abs() - pillar.size, 0))
    smaller_square(2 * down, max(2 * (centre.y - pillar.y).abs() - pillar.size, 0))
  }
}

// A pillar's shape is rounded up to whole millimetres, which adds under 1 mm on any side.
proof fn near_its_shape(pillar: Pillar, centre: Point, radius: Int, width: Int) {
  require 0 <= radius <= 1000, 2 * radius + 2 <= width <= 3000
  claim if pillar.shape().is_hit_by(centre, radius) { strikes(pillar, centre, width) }

  spec across = pillar.shape().core.gap_across(centre)
  spec down = pillar.shape().core.gap_down(centre)
  if not pillar.is_round and pillar.shape().is_hit_by(centre, radius) {
    smaller_square(max(2 * (centre.x - pillar.x).abs() - pillar.size, 0), 2 * across + 1)
    smaller_square(max(2 * (centre.y - pillar.y).abs() - pillar.size, 0), 2 * down + 1)
    prove across < radius and down < radius
  }
}

proof fn smaller_square(small: Int, large: Int) {
  require 0 <= small <= large
  claim small * small <= large * large
}
