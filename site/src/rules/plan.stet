// Everything that the owner decides. All else on the page is worked out from a Plan.
import json { Json }
import ./belt { Belt }
import ./geometry { Box, Point, Shape }

// Corners are lettered, so there's one for each letter at most.
pub const most_corners = 26
pub const most_pillars = 12
pub const most_doors = 4
pub const most_radius = 3000
pub const least_kitchen_side = 500
pub const landing_depth = 900

pub type RoomSide = Int where 3000 <= it <= 20_000
pub type Position = Int where 0 <= it <= 20_000
pub type KitchenSide = Int where least_kitchen_side <= it <= 20_000
pub type Radius = Int where 50 <= it <= most_radius
pub type PillarSize = Int where 100 <= it <= 2000
pub type SeatWidth = Int where 500 <= it <= 1200
pub type CounterDepth = Int where 300 <= it <= 800
pub type DoorWidth = Int where 700 <= it <= 2000
pub type AisleWidth = Int where 450 <= it <= 1200

// Where two straights would meet, were it not for the bend between them.
pub data Corner is Json { x: Position, y: Position, radius: Radius }

pub data Pillar is Json { x: Position, y: Position, size: PillarSize, is_round: Bool = false }
pub data Kitchen is Json { x: Position, y: Position, width: KitchenSide, depth: KitchenSide }

pub type Wall is Json = north | east | south | west

// Its position is how far its centre is from the wall's west or north end.
pub data Door is Json { wall: Wall, position: Position, width: DoorWidth = 900 }

pub data Room is Json {
  width: RoomSide,
  depth: RoomSide,
  kitchen: Kitchen,
  pillars: List<Pillar> = [],
  doors: List<Door> = [],
  aisle: AisleWidth = 600,
} where pillars.size <= most_pillars and doors.size <= most_doors

pub data Counter is Json { depth: CounterDepth = 400, seat_width: SeatWidth = 600 }

// Straight n runs from corner n to the next one.
pub data Loop is Json {
  corners: List<Corner>,
  take_up: Size,  // The straight that takes up the slack.
} where 3 <= corners.size <= most_corners and take_up < corners.size

pub data Plan { room: Room, route: Loop, belt: Belt = Belt {}, counter: Counter = Counter {} }
pub Plan is Json { is_saved = true }

pub fn Corner.point(self) -> Point { Point { x: @x, y: @y } }

pub fn Pillar.shape(self) -> Shape {
  half = (@size + 1) / 2
  if @is_round {
    return Shape { core: Point { x: @x, y: @y }.box(), rounding: half }
  }

  Shape { core: Box { left: @x - half, top: @y - half, right: @x + half, bottom: @y + half } }
}

pub fn Kitchen.box(self) -> Box {
  Box { left: @x, top: @y, right: @x + @width, bottom: @y + @depth }
}

pub fn Room.floor(self) -> Box { Box { left: 0, top: 0, right: @width, bottom: @depth } }

pub fn Wall.runs_across(self) -> Bool { self is :north | :south }

pub fn Room.wall_length(self, wall: Wall) -> RoomSide {
  if wall.runs_across() { @width } else { @depth }
}

// The point that's this far into the room from the middle of a door.
pub fn Room.inside_door(self, door: Door, distance: Int) -> Point {
  match door.wall {
    :north => Point { x: door.position, y: distance }
    :east => Point { x: @width - distance, y: door.position }
    :south => Point { x: door.position, y: @depth - distance }
    :west => Point { x: distance, y: door.position }
  }
}

pub fn Loop.after(self, corner: Int) -> Size { (corner + 1) % @corners.size }

// Whether a corner is drawn in the same spot as the next.
pub fn Loop.is_doubled(self, corner: Size) -> Bool {
  @corners[corner].point() == @corners[@after(corner)].point()
}

// A neighbour that's drawn in the same spot as this corner.
pub fn Loop.twin(self, corner: Size) -> Size? {
  before = if corner == 0 { @corners.size - 1 } else { corner - 1 }
  if @is_doubled(corner) { @after(corner) } else if @is_doubled(before) { before } else { none }
}

pub fn corner_name(corner: Int) -> Text { "{Char(u8(65 + corner))}" }

pub fn Loop.straight_name(self, straight: Int) -> Text {
  "{corner_name(straight)}–{corner_name(@after(straight))}"
}
