// Where a circle can stand among obstacles, and where it can get to, on a grid of nodes.
import ./geometry { Box, Point, Shape }

// The distance from one node to the next.
pub const pitch = 30

// Nodes are numbered row by row, and a row is as long as the widest room.
pub const columns = 20_000 / pitch + 1

pub fn point(node: Int) -> Point {
  Point { x: node % columns * pitch, y: node / columns * pitch }
}

// A circle of this radius has to stay on the floor, and off the obstacles.
pub data Course { floor: Box, obstacles: List<Shape>, radius: Size }

pub fn Course.is_open(self, at: Point) -> Bool {
  @floor.holds(at, @radius) and not @obstacles.any(shape => shape.is_hit_by(at, @radius))
}

// Whether the circle can stand at each node. An obstacle closes one run of each row that's near it,
// so no node is tried against them all.
pub fn Course.open_nodes(self) -> List<Bool> {
  // Where the longest of the closed runs that start at each node ends.
  var ends = List.filled((@floor.bottom / pitch + 1) * columns, i32(0))
  for shape in @obstacles { close_runs(edit ends, shape, @radius) }

  var open = List.filled(ends.size, false), closed_until = 0
  for node, end in ends {
    closed_until = max(closed_until, Int(end))
    open[node] = node >= closed_until and @floor.holds(point(node), @radius)
  }

  open
}

fn close_runs(edit ends: List<i32>, shape: Shape, radius: Int) {
  (box, reach) = (shape.core, shape.rounding + radius)
  for row in max(box.top - reach, 0) / pitch..=(box.bottom + reach) / pitch {
    down = max(max(box.top - row * pitch, row * pitch - box.bottom), 0)
    if down >= reach { continue }
    across = (reach * reach - down * down - 1).isqrt()
    from = row * columns + max(box.left - across + pitch - 1, 0) / pitch
    to = row * columns + min(max(box.right + across + pitch, 0) / pitch, columns)
    if from < ends.size { ends[from] = max(ends[from], i32(to)) }
  }
}

// The open nodes that can be reached from some starts, by steps along a row or a column.
pub type Flood {
  pub readonly open: List<Bool>,

  // How many nodes there are on the way that was found to each, or 0 if there's none.
  pub readonly lengths: List<i32>,
}

pub fn Flood.new(take open: List<Bool>) -> Flood {
  Flood { lengths: List.filled(open.size, i32(0)), open }
}

pub fn Flood.has(self, node: Int) -> Bool { 0 <= node < @lengths.size and @lengths[node] > 0 }

pub fn Flood.could_gain(self, node: Int) -> Bool {
  0 <= node < @open.size and @open[node] and @lengths[node] == 0
}

pub fn Flood.start_at(edit self, start: Int) {
  require @could_gain(start)

  @lengths[start] = 1
  var waiting: List<Int> = [start]
  while waiting.pop() is some(node) {
    for next in [node - columns, node + columns, node - 1, node + 1] {
      if 0 <= next < @open.size and @open[next] and @lengths[next] == 0 {
        @lengths[next] = @lengths[node] + 1
        waiting.push(next)
      }
    }
  }
}

pub fn Flood.comes_within(self, distance: Size, target: Point) -> Bool {
  for row in max(target.y - distance, 0) / pitch..=(target.y + distance) / pitch {
    for column in max(target.x - distance, 0) / pitch
        ..=min((target.x + distance) / pitch, columns - 1) {
      (across, down) = (column * pitch - target.x, row * pitch - target.y)
      if @has(row * columns + column) and across * across + down * down <= distance * distance {
        return true
      }
    }
  }

  false
}

// Each unbroken run of the flood along a row, from its first node to its last.
pub fn Flood.runs(self) -> List<(Point, Point)> {
  var runs = List<(Point, Point)>(), first = 0
  for node, length in @lengths {
    if length == 0 {
      first = node + 1
    } else if not @has(node + 1) {
      runs.push((point(first), point(node)))
    }
  }

  runs
}
