import ./chain { drawn_track }
import ./helpers { oblong, route_through }
import ./passes
import ./plan { Kitchen, Loop, Pillar }

// The usual belt is 172 mm wide, and can't take a radius under 126 mm.
const usual = Belt {}

// The loop's collisions as it's drawn, and any fault that it has at the kitchen.
fn faults_of(route: Loop, room: Room) -> List<Fault> {
  poses = drawn_track(route).poses(F64(mark_step))
  marks = Marks(poses.map(pose => pose.at.rounded()))
  can_load = passes.loading_marks(poses, marks.points, room.kitchen)
  var faults = collisions(marks, room, usual)
  if kitchen_fault(can_load, marks.points, room.kitchen) is some(fault) { faults.push(fault) }
  faults
}

fn faults_with(pillar: Pillar) -> List<Fault> {
  faults_of(oblong().route, Room { ..oblong().room, pillars: [pillar] })
}

test "a pillar may touch the belt's edge, but not overlap it" {
  expect faults_with(Pillar { x: 4000, y: 1714, size: 400 }) == []
  expect faults_with(Pillar { x: 4000, y: 1715, size: 400 }) is [:hits_pillar(0)]
}

test "a round pillar fits inside a bend where a square one doesn't" {
  expect faults_with(Pillar { x: 6500, y: 2500, size: 800, is_round: true }) == []
  expect faults_with(Pillar { x: 6500, y: 2500, size: 800 }) is [:hits_pillar(0)]
}

test "a figure of eight crosses itself, and the fault says where" {
  eight = route_through([(1000, 1000), (7000, 5000), (7000, 1000), (1000, 5000)])
  [:crosses_itself(at)] = faults_of(eight, oblong().room) else panic("no crossing was found")
  expect not are_apart(at, Point { x: 4000, y: 3000 }, 250)
}

test "two stretches cross when their edges overlap, though their centres don't" {
  for (neck, is_crossed) in [(172, false), (171, true)] {
    top = [(1000, 1000), (3000, 1000), (3000, 2000), (5000, 2000), (5000, 1000), (7000, 1000)]
    low = 2000 + neck
    bottom = [(7000, 4000), (5000, 4000), (5000, low), (3000, low), (3000, 4000), (1000, 4000)]
    faults = faults_of(route_through(top[..] + bottom, radius: 300), oblong().room)
    expect faults.map(fault => fault is :crosses_itself(_)) == if is_crossed { [true] } else { [] }
  }
}

test "the tightest hairpin isn't taken for a crossing" {
  hairpin = route_through([(1000, 2000), (7000, 2000), (7000, 2252), (1000, 2252)], radius: 126)
  expect faults_of(hairpin, oblong().room) == []
  expect bad_corners(hairpin, bend_radii(drawn_track(hairpin)), usual) == []
}

test "the middle of the belt has to reach the kitchen" {
  for width in [1000, 999] {
    kitchen = Kitchen { x: 0, y: 0, width, depth: 6000 }
    faults = faults_of(oblong().route, Room { ..oblong().room, kitchen })
    expect faults == if width == 1000 { [] } else { [:misses_kitchen] }
  }
}

test "the belt's edge has to stay inside the walls" {
  expect faults_of(oblong().route, Room { ..oblong().room, width: 7086 }) == []
  expect faults_of(oblong().route, Room { ..oblong().room, width: 7085 }) is [:hits_wall(_)]
}

test "a bend is too tight under the least radius, and a corner with no bend never is" {
  triangle = route_through([(1000, 1000), (7000, 1000), (7000, 5000)])
  expect bad_corners(triangle, [126, none, 125], usual) == [:too_tight(2)]
}
