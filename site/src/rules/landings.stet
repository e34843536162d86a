// The floor just inside each door, which has to be kept clear.
import ./geometry { Box, Point, Shape }
import ./plan { Door, Kitchen, Pillar, Room, landing_depth }

type Side = Int where 700 <= it <= 2000

// It goes by its centre, since the edges of a door of odd width are on half millimetres.
pub data Landing { centre: Point, width: Side, depth: Side }

pub fn Landing.new(door: Door, room: Room) -> Landing {
  centre = room.inside_door(door, landing_depth / 2)
  if door.wall.runs_across() {
    Landing { centre, width: door.width, depth: landing_depth }
  } else {
    Landing { centre, width: landing_depth, depth: door.width }
  }
}

// This is rounded outward, so that it covers the whole landing.
pub fn Landing.shape(self) -> Shape {
  (x, y, across, down) = (@centre.x, @centre.y, (@width + 1) / 2, (@depth + 1) / 2)
  Shape { core: Box { left: x - across, top: y - down, right: x + across, bottom: y + down } }
}

pub fn Landing.nearest(self, point: Point) -> Point {
  Point {
    x: point.x.clamp(@centre.x - @width / 2, @centre.x + @width / 2),
    y: point.y.clamp(@centre.y - @depth / 2, @centre.y + @depth / 2),
  }
}

pub fn Landing.overlaps_kitchen(self, kitchen: Kitchen) -> Bool {
  (own, other) = (@shape().core, kitchen.box())
  own.left < other.right
    and other.left < own.right
    and own.top < other.bottom
    and other.top < own.bottom
}

// A pillar's edge may be on a half millimetre too, so this doubles each length, and rounds none.
pub fn Landing.overlaps_pillar(self, pillar: Pillar) -> Bool {
  across = max(2 * (pillar.x - @centre.x).abs() - @width, 0)
  down = max(2 * (pillar.y - @centre.y).abs() - @depth, 0)
  if pillar.is_round {
    across * across + down * down < pillar.size * pillar.size
  } else {
    across < pillar.size and down < pillar.size
  }
}
