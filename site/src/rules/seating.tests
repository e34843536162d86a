import ./chain { drawn_track }
import ./helpers { oblong, route_through }
import ./plan { Pillar }

fn stools(plan: Plan) -> List<Point> {
  track = drawn_track(plan.route)
  poses = track.poses(10.0)
  marks = Marks(poses.map(pose => pose.at.rounded()))
  choose_stools(spots(poses, 0, track.is_clockwise(), plan), marks, plan).map(spot => spot.stool)
}

// The stools are 756 mm from the middle of the belt, which runs along y = 2000.
fn north_row(plan: Plan) -> List<Int> {
  stools(plan).filter(stool => stool.y == 1244).map(stool => stool.x)
}

test "seats start clear of the kitchen, and follow each other a seat's width apart" {
  expect north_row(oblong()) == [2255, 2855, 3455, 4055, 4655, 5255, 5855, 6455]
}

test "a pillar in the counter or behind it costs seats" {
  y = each(1244, 1700)
  var plan = oblong()
  plan.room.pillars.push(Pillar { x: 4000, y, size: 400 })
  row = north_row(plan)
  expect row[..3] == [2255, 2855, 3455]
  expect row[3] == if y == 1244 { 4455 } else { 4405 }
}

test "nobody sits where there's no room between the counter and the wall" {
  var plan = oblong()
  plan.room.depth = 5006
  expect stools(plan).any(stool => stool.y == 4756)
  plan.room.depth = 5005
  expect not stools(plan).any(stool => stool.y == 4756)
}

test "nobody sits in a bay that the counters fill" {
  var plan = oblong()
  north = [(1000, 1200), (7000, 1200), (7000, 2200), (3000, 2200)]
  south = [(3000, 3600), (7000, 3600), (7000, 4600), (1000, 4600)]
  plan.route = route_through(north[..] + south, radius: 300)
  expect not stools(plan).any(stool => stool.x < 6700 and 2200 < stool.y < 3600)
}

test "seats are outside the loop, whichever way round it was drawn" {
  var plan = oblong()
  plan.route.corners.reverse()
  expect north_row(plan).size >= 7
  expect not stools(plan).any(stool => stool.x < 7000 and 2000 < stool.y < 4000)
}
