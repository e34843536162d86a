// Where a circle can stand among obstacles, and where it can get to, on a grid of nodes.
import ./geometry { Box, Point, Shape }

// The distance from one node to the next.
pub const node_step = 30

// Nodes are numbered row by row, and a row is as long as the widest room.
pub const columns = 20_000 / node_step + 1

pub fn point(node: Int) -> Point {
  Point { x: node % columns * node_step, y: node / columns * node_step }
}

type Radius = Int where 0 < it <= 1000

pub type Obstacle = Shape
  where it.core.left <= it.core.right and it.core.top <= it.core.bottom and 0 <= it.rounding <= 1000

// A circle of this radius has to stay on the floor, and off the obstacles.
pub data Course { floor: Box, obstacles: List<Obstacle>, radius: Radius }
  where floor.left == 0 and floor.top == 0 and floor.right <= 20_000 and 0 <= floor.bottom <= 20_000

pub fn Course.is_open(self, at: Point) -> Bool {
  @floor.holds(at, @radius) and not @obstacles.any(shape => shape.is_hit_by(at, @radius))
}

// Whether the circle can stand at each node. An obstacle closes one run of each row that's near it,
// so no node is tried against them all.
pub fn Course.open_nodes(self) -> List<Bool> {
  claim result.size == (@floor.bottom / node_step + 1) * columns
  claim every node, is_open in result { is_open == @is_open(point(node)) }

  // Where the longest of the closed runs that start at each node ends.
  var ends = List.filled((@floor.bottom / node_step + 1) * columns, i32(0))
  for done, shape in @obstacles {
    invariant every node in 0..ends.size {
      is_closed(ends, node) == (any i in 0..done { @obstacles[i].is_hit_by(point(node), @radius) })
    }

    close_runs(edit ends, shape, @radius)
  }

  var open = List.filled(ends.size, false), closed_until = 0
  for node, end in ends {
    invariant every from in 0..node { ends[from] <= closed_until }
    invariant closed_until == 0 or (any from in 0..node { ends[from] == closed_until })
    invariant open.size == ends.size
      and (every done in 0..node { open[done] == @is_open(point(done)) })

    closed_until = max(closed_until, Int(end))
    open[node] = node >= closed_until and @floor.holds(point(node), @radius)
  }

  open
}

spec fn is_closed(ends: [i32], node: Int) -> Bool {
  any from in 0..ends.size { from <= node < ends[from] }
}

fn close_runs(edit ends: List<i32>, shape: Obstacle, radius: Radius) {
  proved require ends.size <= columns * columns
  claim ends.size == (old ends).size
  claim every node in 0..ends.size {
    is_closed(ends, node) == (is_closed(old ends, node) or shape.is_hit_by(point(node), radius))
  }

  (box, reach) = (shape.core, shape.rounding + radius)
  (first, last) = (max(box.top - reach, 0) / node_step, (box.bottom + reach) / node_step)
  prove every node in 0..ends.size {
    not shape.is_hit_by(point(node), radius) or first <= node / columns <= last
  } by {
    within_reach(shape, point(node), radius)
  }

  for row in first..last + 1 {
    invariant every node in 0..ends.size {
      is_closed(ends, node)
        == (is_closed(old ends, node)
          or (node / columns < row and shape.is_hit_by(point(node), radius)))
    }

    close_run(edit ends, shape, radius, row)
  }
}

fn close_run(edit ends: List<i32>, shape: Obstacle, radius: Radius, row: Size) {
  proved require ends.size <= columns * columns
  claim ends.size == (old ends).size
  claim every node in 0..ends.size {
    is_closed(ends, node)
      == (is_closed(old ends, node)
        or (node / columns == row and shape.is_hit_by(point(node), radius)))
  }

  (box, reach) = (shape.core, shape.rounding + radius)
  down = max(max(box.top - row * node_step, row * node_step - box.bottom), 0)
  if down >= reach { return }

  across = (reach * reach - down * down - 1).isqrt()
  from = row * columns + max(box.left - across + node_step - 1, 0) / node_step
  to = row * columns + min(max(box.right + across + node_step, 0) / node_step, columns)

  // The run is just those nodes of this row where the circle would overlap the shape.
  prove every node in 0..ends.size {
    (from <= node < to) == (node / columns == row and shape.is_hit_by(point(node), radius))
  } by {
    squares_keep_order(box.gap_across(point(node)), across)
    squares_keep_order(across + 1, box.gap_across(point(node)))
  }

  add_run(edit ends, from, i32(to))
}

fn add_run(edit ends: List<i32>, from: Size, to: i32) {
  claim ends.size == (old ends).size
  claim every node in 0..ends.size {
    is_closed(ends, node) == (is_closed(old ends, node) or from <= node < to)
  }

  if from < ends.size { ends[from] = max(ends[from], to) }
}

proof fn squares_keep_order(one: Int, other: Int) {
  require one >= 0, other >= 0
  claim (one <= other) == (one * one <= other * other)
}

proof fn within_reach(shape: Obstacle, at: Point, radius: Radius) {
  claim if shape.is_hit_by(at, radius) { shape.core.gap_down(at) < shape.rounding + radius }
}

// The open nodes that can be reached from some starts, by steps along a row or a column.
pub type Flood {
  pub readonly open: List<Bool>,

  // How many nodes there are on the way that was found to each, or 0 if there's none.
  pub readonly lengths: List<i32>,
}
  claim @lengths.size == @open.size <= columns * columns
  claim every node in 0..@lengths.size { is_led_to(node, @lengths, @open) }
  claim every node in 0..@lengths.size { @lengths[node] == 0 or has_spread(node, @lengths, @open) }

pub spec fn are_adjacent(one: Int, other: Int) -> Bool {
  (one - other).abs() == 1 or (one - other).abs() == columns
}

spec fn length_at(node: Int, lengths: [i32]) -> Int {
  if 0 <= node < lengths.size { Int(lengths[node]) } else { 0 }
}

// A node that's reached is open, and is a start or else a step further on than a neighbour.
spec fn is_led_to(node: Int, lengths: [i32], open: [Bool]) -> Bool {
  length = length_at(node, lengths)
  length == 0
    or (length > 0
      and node < open.size
      and open[node]
      and (length == 1 or length_at(step_back(node, lengths), lengths) == length - 1))
}

spec fn step_back(node: Int, lengths: [i32]) -> Int {
  before = length_at(node, lengths) - 1
  if length_at(node - 1, lengths) == before { return node - 1 }
  if length_at(node + 1, lengths) == before { return node + 1 }
  if length_at(node - columns, lengths) == before { node - columns } else { node + columns }
}

spec fn is_settled(node: Int, lengths: [i32], open: [Bool]) -> Bool {
  not (0 <= node < open.size and open[node]) or length_at(node, lengths) > 0
}

spec fn has_spread(node: Int, lengths: [i32], open: [Bool]) -> Bool {
  is_settled(node - columns, lengths, open)
    and is_settled(node + columns, lengths, open)
    and is_settled(node - 1, lengths, open)
    and is_settled(node + 1, lengths, open)
}

pub fn Flood.new(take open: List<Bool>) -> Flood {
  require open.size <= columns * columns

  Flood { lengths: List.filled(open.size, i32(0)), open }
}

pub fn Flood.has(self, node: Int) -> Bool { 0 <= node < @lengths.size and @lengths[node] > 0 }

pub fn Flood.could_gain(self, node: Int) -> Bool {
  0 <= node < @open.size and @open[node] and @lengths[node] == 0
}

pub spec fn Flood.is_start(self, node: Int) -> Bool { length_at(node, @lengths) == 1 }

pub fn Flood.start_at(edit self, start: Int) {
  require @could_gain(start)
  claim @open == old @open and @has(start)
  claim every node in 0..@open.size { @has(node) or not (old self).has(node) }
  claim every node in 0..@open.size {
    @is_start(node) == (node == start or (old self).is_start(node))
  }

  @lengths[start] = 1
  spec first = @lengths
  var waiting: List<Int> = [start]
  while not waiting.is_empty() {
    invariant is_spreading(@lengths, @open, waiting, -1) and has_grown(@lengths, first)

    node = waiting.pop() else break
    step(edit @lengths, edit waiting, @open, node, node - columns)
    step(edit @lengths, edit waiting, @open, node, node + columns)
    step(edit @lengths, edit waiting, @open, node, node - 1)
    step(edit @lengths, edit waiting, @open, node, node + 1)
  }
}

fn step(edit lengths: List<i32>, edit waiting: List<Int>, open: [Bool], node: Int, next: Int) {
  proved require is_spreading(lengths, open, waiting, node),
    length_at(node, lengths) > 0,
    are_adjacent(node, next)
  claim is_spreading(lengths, open, waiting, node) and has_grown(lengths, old lengths)
  claim is_settled(next, lengths, open)

  if 0 <= next < open.size and open[next] and lengths[next] == 0 {
    lengths[next] = lengths[node] + 1
    waiting.push(next)
  }
}

// The flood has spread from every node that it has, but for this one and those that are waiting.
spec fn is_spreading(lengths: [i32], open: [Bool], waiting: [Int], current: Int) -> Bool {
  lengths.size == open.size
    and (every node in waiting { length_at(node, lengths) > 0 })
    and (every node in 0..lengths.size { is_led_to(node, lengths, open) })
    and (every node in 0..lengths.size {
      lengths[node] == 0 or node == current or waiting.has(node) or has_spread(node, lengths, open)
    })
}

// No node has been lost, and there's no new start.
spec fn has_grown(lengths: [i32], before: [i32]) -> Bool {
  lengths.size == before.size
    and (every node in 0..lengths.size {
      lengths[node] == before[node] or (before[node] == 0 and lengths[node] > 1)
    })
}

// The nodes that lead from a start to this one.
pub spec fn Flood.way_to(self, node: Int) -> [Int] {
  require length_at(node, @lengths) > 0
  decreases length_at(node, @lengths)
  claim result.size == length_at(node, @lengths)
  claim @is_start(result[0]) and result[result.size - 1] == node
  claim every passed in result { 0 <= passed < @open.size and @open[passed] }
  claim every i in 1..result.size { are_adjacent(result[i - 1], result[i]) }

  if @is_start(node) { [node] } else { @way_to(step_back(node, @lengths)) + [node] }
}

pub fn is_within(distance: Int, a: Point, b: Point) -> Bool {
  (across, down) = (a.x - b.x, a.y - b.y)
  across * across + down * down <= distance * distance
}

// A node of the flood that's no further than this from the target.
pub fn Flood.node_within(self, distance: Size, target: Point) -> Int? {
  require distance <= 10_000
  claim if result is some(node) { @has(node) and is_within(distance, point(node), target) }
  claim if result is none {
    every node in 0..@open.size {
      not (@has(node) and is_within(distance, point(node), target))
    }
  }

  (west, east) =
    (max(target.x - distance, 0) / node_step, min((target.x + distance) / node_step + 1, columns))
  (north, south) = (max(target.y - distance, 0) / node_step, (target.y + distance) / node_step + 1)
  prove every node in 0..@open.size {
    not is_within(distance, point(node), target)
      or (north <= node / columns < south and west <= node % columns < east)
  } by {
    squares_keep_order((point(node).x - target.x).abs(), distance)
    squares_keep_order((point(node).y - target.y).abs(), distance)
  }

  for row in north..south {
    for node in row * columns + west..row * columns + east {
      invariant every done in 0..min(node, @open.size) {
        not (@has(done) and is_within(distance, point(done), target))
      }

      if @has(node) and is_within(distance, point(node), target) { return node }
    }
  }

  none
}

// Each unbroken run of the flood along a row, from its first node to its last.
pub fn Flood.runs(self) -> List<(Point, Point)> {
  var runs = List<(Point, Point)>(), first = 0
  for node, length in @lengths {
    if length == 0 {
      first = node + 1
    } else if not @has(node + 1) {
      runs.push((point(first), point(node)))
    }
  }

  runs
}
