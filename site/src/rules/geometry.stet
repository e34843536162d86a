// Exact geometry on the floor, in whole millimetres. x runs east and y runs south, as on a screen.
import json { Json }

// This is several times the largest room, so that whatever sticks out of one still has a position.
pub type Coordinate = Int where -100_000 <= it <= 100_000

pub data Point is Json { x: Coordinate, y: Coordinate }

// An upright rectangle, including its edges.
pub data Box { left: Coordinate, top: Coordinate, right: Coordinate, bottom: Coordinate }

// Everything within `rounding` of a box. A round pillar is a rounded box of no size.
pub data Shape { core: Box, rounding: Int = 0 }

pub fn Point.box(self) -> Box { Box { left: @x, top: @y, right: @x, bottom: @y } }
pub fn Point.shape(self) -> Shape { Shape { core: @box() } }

pub fn Box.has(self, point: Point) -> Bool {
  @left <= point.x <= @right and @top <= point.y <= @bottom
}

// Whether a circle is all inside the box.
pub fn Box.holds(self, centre: Point, radius: Int) -> Bool {
  @left + radius <= centre.x <= @right - radius and @top + radius <= centre.y <= @bottom - radius
}

// How far a point is outside the box, across and down.
pub fn Box.gap_across(self, point: Point) -> Int { max(max(@left - point.x, point.x - @right), 0) }
pub fn Box.gap_down(self, point: Point) -> Int { max(max(@top - point.y, point.y - @bottom), 0) }

// Whether a circle overlaps the shape. One that only touches it doesn't.
pub fn Shape.is_hit_by(self, centre: Point, radius: Int) -> Bool {
  (across, down) = (@core.gap_across(centre), @core.gap_down(centre))
  across * across + down * down < (@rounding + radius) * (@rounding + radius)
}

pub fn are_apart(a: Point, b: Point, distance: Int) -> Bool {
  claim result == not a.shape().is_hit_by(b, distance)

  (across, down) = (a.x - b.x, a.y - b.y)
  across * across + down * down >= distance * distance
}

// Every check for a collision rests on `is_hit_by`, so here it's held to plain distances. A circle
// that isn't hit is clear of every point of the shape, and one that is has a point that's too near.
pub proof fn hits_go_by_distance(shape: Shape, centre: Point, radius: Int, inside: Point) {
  require shape.core.has(inside)

  spec reach = shape.rounding + radius
  spec nearest = Point {
    x: centre.x.clamp(shape.core.left, shape.core.right),
    y: centre.y.clamp(shape.core.top, shape.core.bottom),
  }

  claim if not shape.is_hit_by(centre, radius) { are_apart(inside, centre, reach) }
  claim if shape.is_hit_by(centre, radius) { not are_apart(nearest, centre, reach) }
}

test "a circle reaches further to a box's side than to its corner" {
  square = Shape { core: Box { left: 0, top: 0, right: 100, bottom: 100 } }
  expect square.is_hit_by(Point { x: 149, y: 50 }, 50)
  expect not square.is_hit_by(Point { x: 150, y: 50 }, 50)
  expect square.is_hit_by(Point { x: 130, y: 139 }, 50)
  expect not square.is_hit_by(Point { x: 130, y: 140 }, 50)
  expect square.is_hit_by(Point { x: 50, y: 50 }, 1)
}
