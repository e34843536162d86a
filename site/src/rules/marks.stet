// The belt's centre line as a ring of marks, on which every check is exact.
import ./geometry { Point, Shape }

// The distance along the belt from one mark to the next.
pub const mark_step = 10

pub type Marks {
  pub readonly points: List<Point>,
  stride: Int,  // The most that x or y changes from one mark to the next.
}
  claim @stride >= 1
  claim every i in 1..@points.size { distance_on_axes(@points[i - 1], @points[i]) <= @stride }

fn distance_on_axes(a: Point, b: Point) -> Int { max((a.x - b.x).abs(), (a.y - b.y).abs()) }

pub fn Marks.new(take points: List<Point>) -> Marks {
  claim result.points == old points

  var stride = 1
  for i in 1..points.size {
    stride = max(stride, distance_on_axes(points[i - 1], points[i]))
  }

  Marks { points, stride }
}

// Finds the first mark in `from..to` where a circle of this radius overlaps the shape. It's asked
// thousands of times for each move of the pointer, so it leaps over marks that can't be near
// enough.
pub fn Marks.first_hit(self, shape: Shape, radius: Int, from: Int, to: Int) -> Size? {
  require radius >= 0, shape.rounding >= 0, from >= 0, to <= @points.size
  claim if result is some(at) { from <= at < to and shape.is_hit_by(@points[at], radius) }
  claim every at in from..(result else to) { not shape.is_hit_by(@points[at], radius) }

  reach = shape.rounding + radius
  var at = from
  while at < to {
    invariant every passed in from..min(at, to) { not shape.is_hit_by(@points[passed], radius) }

    if shape.is_hit_by(@points[at], radius) { return at }
    spare = gap(shape, @points[at]) - reach
    leap = if spare > 0 { spare / @stride + 1 } else { 1 }
    prove every passed in at + 1..min(at + leap, to) {
      not shape.is_hit_by(@points[passed], radius)
    } by {
      out_of_reach(self, shape, radius, at, passed)
    }

    at += leap
  }

  none
}

pub fn Marks.hit(self, shape: Shape, radius: Int) -> Point? {
  require radius >= 0, shape.rounding >= 0
  claim (result is none) == (every point in @points { not shape.is_hit_by(point, radius) })

  @points[try @first_hit(shape, radius, 0, @points.size)]
}

// No more than the true distance from the shape's core, and needs no square root.
fn gap(shape: Shape, point: Point) -> Int {
  max(shape.core.gap_across(point), shape.core.gap_down(point))
}

// A leap is safe, since each mark that it passes is at most one stride nearer than the one before.
proof fn out_of_reach(marks: Marks, shape: Shape, radius: Int, at: Int, later: Int) {
  require 0 <= at <= later < marks.points.size, radius >= 0, shape.rounding >= 0
  require (later - at) * marks.stride <= gap(shape, marks.points[at]) - shape.rounding - radius
  claim not shape.is_hit_by(marks.points[later], radius)

  within_strides(marks, at, later)
  prove gap(shape, marks.points[later]) >= shape.rounding + radius
}

proof fn within_strides(marks: Marks, at: Int, later: Int) {
  require 0 <= at <= later < marks.points.size
  claim distance_on_axes(marks.points[at], marks.points[later]) <= (later - at) * marks.stride

  if later > at { within_strides(marks, at, later - 1) }
}
