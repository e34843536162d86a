// Where a circle can stand among obstacles, and where it can get to, on a grid of nodes.
import ./geometry { Box, Point, Shape }

// The distance from one node to the next.
pub const pitch = 30

// Nodes are numbered row by row, and a row is as long as the widest room.
pub const columns = 20_000 / pitch + 1

pub fn point(node: Int) -> Point {
  Point { x: node % columns * pitch, y: node / columns * pitch }
}

// A circle of this radius has to stay on the floor, and off the obstacles.
pub data Course { floor: Box, obstacles: List<Shape>, radius: Size }

pub fn Course.is_open(self, at: Point) -> Bool {
  @floor.holds(at, @radius) and not @obstacles.any(shape => shape.is_hit_by(at, @radius))
}

// Whether the circle can stand at each node.
pub fn Course.open_nodes(self) -> List<Bool> {
  var open = List<Bool>()
  for row in 0..=@floor.bottom / pitch { open.extend(@open_row(row * pitch)) }
  open
}

// Each obstacle closes one run of a row, so no node is tried against them all.
fn Course.open_row(self, y: Int) -> List<Bool> {
  // Where the longest of the runs that start at each column ends.
  var ends = List.filled(columns, 0)
  for shape in @obstacles {
    (from, to) = closed_run(shape, @radius, y) else continue
    if from < columns { ends[from] = max(ends[from], to) }
  }

  var open = List<Bool>(), closed_until = 0
  for column, end in ends {
    closed_until = max(closed_until, end)
    open.push(column >= closed_until and @floor.holds(Point { x: column * pitch, y }, @radius))
  }

  open
}

// The columns, `from..to`, at which a circle in this row would overlap the shape.
fn closed_run(shape: Shape, radius: Int, y: Int) -> (Size, Int)? {
  (reach, down) = (shape.rounding + radius, shape.core.gap_down(Point { x: 0, y }))
  if down >= reach { return none }
  across = (reach * reach - down * down - 1).isqrt()
  (
    max((shape.core.left - across).ceil_div(pitch), 0),
    (shape.core.right + across).floor_div(pitch) + 1,
  )
}

// The open nodes that can be reached from some starts, by steps along a row or a column.
pub type Flood {
  pub readonly open: List<Bool>,

  // How many nodes there are on the way that was found to each, or 0 if there's none.
  pub readonly lengths: List<Size>,
}

pub fn Flood.new(take open: List<Bool>) -> Flood {
  Flood { lengths: List.filled(open.size, 0), open }
}

pub fn Flood.has(self, node: Int) -> Bool { 0 <= node < @lengths.size and @lengths[node] > 0 }

pub fn Flood.could_gain(self, node: Int) -> Bool {
  0 <= node < @open.size and @open[node] and @lengths[node] == 0
}

pub fn Flood.start_at(edit self, start: Int) {
  require @could_gain(start)

  @lengths[start] = 1
  var waiting: List<Int> = [start]
  while waiting.pop() is some(node) {
    for next in [node - columns, node + columns, node - 1, node + 1] {
      if 0 <= next < @open.size and @open[next] and @lengths[next] == 0 {
        @lengths[next] = @lengths[node] + 1
        waiting.push(next)
      }
    }
  }
}

pub fn Flood.comes_within(self, distance: Size, target: Point) -> Bool {
  for row in max(target.y - distance, 0) / pitch..=(target.y + distance) / pitch {
    for column in max(target.x - distance, 0) / pitch
        ..=min((target.x + distance) / pitch, columns - 1) {
      (across, down) = (column * pitch - target.x, row * pitch - target.y)
      if @has(row * columns + column) and across * across + down * down <= distance * distance {
        return true
      }
    }
  }

  false
}

// Each unbroken run of the flood along a row, from its first node to its last.
pub fn Flood.runs(self) -> List<(Point, Point)> {
  var runs = List<(Point, Point)>(), first = 0
  for node, length in @lengths {
    if length == 0 {
      first = node + 1
    } else if not @has(node + 1) {
      runs.push((point(first), point(node)))
    }
  }

  runs
}
