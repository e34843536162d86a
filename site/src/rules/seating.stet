// Where the stools stand. The counter runs round the outside of the loop, and the inside is for
// staff. A stool counts as a seat only if it can be reached, which is for aisles.stet to say.
import ./geometry { Point, Shape, are_apart }
import ./landings { Landing }
import ./marks { Marks }
import ./plan { Door, Plan }
import ./track { Pose }

// A seated diner takes up a circle, and sits a little back from the counter.
pub const diner_radius = 250
const knee_room = 20

// Where someone might sit: facing a mark on the belt, with a place setting in between.
pub data Spot { mark: Size, setting: Point, stool: Point }

// From the middle of the belt to the diners' edge of the counter.
pub fn counter_edge(plan: Plan) -> Int { plan.belt.half_width() + plan.counter.depth }

// The spot that faces this mark, from the outside of the loop.
pub fn spot_at(poses: [Pose], mark: Size, is_clockwise: Bool, plan: Plan) -> Spot {
  claim result.mark == mark

  to_setting = F64(counter_edge(plan) - plan.counter.depth / 2)
  to_stool = F64(counter_edge(plan) + knee_room + diner_radius)
  pose = poses[mark]
  outward = pose.forward.turned_right() * (if is_clockwise { -1.0 } else { 1.0 })
  Spot {
    mark,
    setting: (pose.at + outward * to_setting).rounded(),
    stool: (pose.at + outward * to_stool).rounded(),
  }
}

// A spot for each mark, once round the loop from `start`.
fn spots(poses: [Pose], start: Size, is_clockwise: Bool, plan: Plan) -> List<Spot> {
  require start < poses.size
  claim every spot in result {
    spot.mark < poses.size and spot == spot_at(poses, spot.mark, is_clockwise, plan)
  }

  claim every mark in 0..poses.size { result.has(spot_at(poses, mark, is_clockwise, plan)) }

  found = List.filled_by(
    poses.size,
    step => spot_at(poses, (start + step) % poses.size, is_clockwise, plan),
  )
  prove every mark in 0..poses.size {
    found[if mark >= start { mark - start } else { mark + poses.size - start }]
      == spot_at(poses, mark, is_clockwise, plan)
  }

  found
}

fn is_in_the_way(shape: Shape, spot: Spot, plan: Plan) -> Bool {
  shape.is_hit_by(spot.stool, diner_radius) or shape.is_hit_by(spot.setting, plan.counter.depth / 2)
}

fn is_on_landing(door: Door, spot: Spot, plan: Plan) -> Bool {
  Landing(door, plan.room).shape().is_hit_by(spot.stool, diner_radius)
}

pub spec fn is_free(spot: Spot, belt: [Point], plan: Plan) -> Bool {
  plan.room.floor().holds(spot.stool, diner_radius)
    and not is_in_the_way(Shape { core: plan.room.kitchen.box() }, spot, plan)
    and (every pillar in plan.room.pillars { not is_in_the_way(pillar.shape(), spot, plan) })
    and (every door in plan.room.doors { not is_on_landing(door, spot, plan) })
    and (every point in belt {
      are_apart(spot.stool, point, counter_edge(plan) + diner_radius)
    })
}

fn has_room(spot: Spot, marks: Marks, plan: Plan) -> Bool {
  claim result == is_free(spot, marks.points, plan)

  plan.room.floor().holds(spot.stool, diner_radius)
    and not is_in_the_way(Shape { core: plan.room.kitchen.box() }, spot, plan)
    and not plan.room.pillars.any(pillar => is_in_the_way(pillar.shape(), spot, plan))
    and not plan.room.doors.any(door => is_on_landing(door, spot, plan))
    and marks.hit(spot.stool.shape(), counter_edge(plan) + diner_radius) is none
}

// Outside a bend it's the place settings that crowd together, and inside one it's the stools.
pub fn have_elbow_room(a: Spot, b: Spot, plan: Plan) -> Bool {
  are_apart(a.stool, b.stool, plan.counter.seat_width)
    and are_apart(a.setting, b.setting, plan.counter.seat_width)
}

// Takes each spot in turn that still has room.
fn choose_stools(spots: [Spot], marks: Marks, plan: Plan) -> List<Spot> {
  claim every stool in result { spots.has(stool) and is_free(stool, marks.points, plan) }
  claim every later in 0..result.size {
    every earlier in 0..later { have_elbow_room(result[earlier], result[later], plan) }
  }

  // No stool could be added without moving another.
  claim every spot in spots {
    not is_free(spot, marks.points, plan)
      or (any stool in result { not have_elbow_room(stool, spot, plan) })
  }

  var stools = List<Spot>()
  for spot in spots {
    // The latest stool is the likeliest to be in the way, so the search starts there.
    is_crowded = stools.find_last_where(stool => not have_elbow_room(stool, spot, plan)) is not none
    if not is_crowded and has_room(spot, marks, plan) { stools.push(spot) }
  }

  stools
}

// Each stool faces its own mark, and is clear of the room, the belt and every other stool.
pub spec fn stools_fit(
  stools: [Spot],
  poses: [Pose],
  belt: [Point],
  is_clockwise: Bool,
  plan: Plan,
) -> Bool {
  (every stool in stools {
    stool.mark < poses.size
      and stool == spot_at(poses, stool.mark, is_clockwise, plan)
      and is_free(stool, belt, plan)
  })
    and (every later in 0..stools.size {
      every earlier in 0..later { have_elbow_room(stools[earlier], stools[later], plan) }
    })
}

// No stool is missing: one more at any mark would have no room, or would crowd another.
pub spec fn fill_the_counter(
  stools: [Spot],
  poses: [Pose],
  belt: [Point],
  is_clockwise: Bool,
  plan: Plan,
) -> Bool {
  every mark in 0..poses.size {
    spot = spot_at(poses, mark, is_clockwise, plan)
    not is_free(spot, belt, plan)
      or (any stool in stools { not have_elbow_room(stool, spot, plan) })
  }
}

// The stools along the whole counter. They're always set out in the corners' order, from the first
// mark in the kitchen, so that reversing the belt doesn't move them.
pub fn set_out_stools(poses: [Pose], marks: Marks, is_clockwise: Bool, plan: Plan) -> List<Spot> {
  claim stools_fit(result, poses, marks.points, is_clockwise, plan)
  claim fill_the_counter(result, poses, marks.points, is_clockwise, plan)

  start = marks.points.find_where(point => plan.room.kitchen.box().has(point))
    else panic("the belt misses the kitchen")
  choose_stools(spots(poses, start, is_clockwise, plan), marks, plan)
}
