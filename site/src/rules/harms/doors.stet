// No landing is obstructed, and no door is called blocked unless it is.
part of harms

// An upright rectangle, whose edges are doubled so that halves stay whole.
spec data Doubled { west: Int, north: Int, east: Int, south: Int }

spec fn landing_of(door: Door, room: Room) -> Doubled {
  (from, to) = (2 * door.position - door.width, 2 * door.position + door.width)
  match door.wall {
    :north => Doubled { west: from, north: 0, east: to, south: 1800 }
    :south => Doubled { west: from, north: 2 * room.depth - 1800, east: to, south: 2 * room.depth }
    :west => Doubled { west: 0, north: from, east: 1800, south: to }
    :east => Doubled { west: 2 * room.width - 1800, north: from, east: 2 * room.width, south: to }
  }
}

spec fn Doubled.overlaps(self, other: Doubled) -> Bool {
  max(@west, other.west) < min(@east, other.east)
    and max(@north, other.north) < min(@south, other.south)
}

spec fn Doubled.gap_across(self, at: Point) -> Int {
  max(max(@west - 2 * at.x, 2 * at.x - @east), 0)
}

spec fn Doubled.gap_down(self, at: Point) -> Int {
  max(max(@north - 2 * at.y, 2 * at.y - @south), 0)
}

// Whether a circle that's this wide would overlap it.
spec fn Doubled.is_struck(self, centre: Point, width: Int) -> Bool {
  (across, down) = (@gap_across(centre), @gap_down(centre))
  across * across + down * down < width * width
}

spec fn Doubled.has_pillar(self, pillar: Pillar) -> Bool {
  (x, y, size) = (pillar.x, pillar.y, pillar.size)
  if pillar.is_round { return @is_struck(Point { x, y }, size) }
  @overlaps(Doubled {
    west: 2 * x - size,
    north: 2 * y - size,
    east: 2 * x + size,
    south: 2 * y + size,
  })
}

spec fn Doubled.has_kitchen(self, kitchen: Kitchen) -> Bool {
  (west, north) = (2 * kitchen.x, 2 * kitchen.y)
  @overlaps(Doubled {
    west,
    north,
    east: west + 2 * kitchen.width,
    south: north + 2 * kitchen.depth,
  })
}

// The kitchen or a pillar is on the landing, or else the belt or its counter, made this much wider.
spec fn is_obstructed(survey: Survey, door: Door, wider: Int) -> Bool {
  (plan, landing) = (survey.plan, landing_of(door, survey.plan.room))
  width = plan.belt.plate + plan.belt.gap + 20 + 2 * plan.counter.depth + wider
  landing.has_kitchen(plan.room.kitchen)
    or (any pillar in plan.room.pillars { landing.has_pillar(pillar) })
    or (any mark in survey.marks.points { landing.is_struck(mark, width) })
}

// A landing's shape is rounded outward, by up to half a millimetre.
proof fn near_its_landing(door: Door, room: Room, centre: Point, radius: Int, width: Int) {
  require 0 <= radius <= 1000, 0 <= width <= 3000

  spec shape = Landing(door, room).shape()
  spec landing = landing_of(door, room)
  claim if width <= 2 * radius and landing.is_struck(centre, width) {
    shape.is_hit_by(centre, radius)
  }

  claim if width >= 2 * radius + 2 and shape.is_hit_by(centre, radius) {
    landing.is_struck(centre, width)
  }

  rounded_gaps(
    shape.core.gap_across(centre),
    shape.core.gap_down(centre),
    landing.gap_across(centre),
    landing.gap_down(centre),
    radius,
    width,
  )
}

proof fn rounded_gaps(x: Int, y: Int, across: Int, down: Int, radius: Int, width: Int) {
  require 0 <= 2 * x <= across <= 2 * x + 1,
    0 <= 2 * y <= down <= 2 * y + 1,
    radius >= 0,
    width >= 0

  spec is_hit = x * x + y * y < radius * radius
  spec is_struck = across * across + down * down < width * width
  claim if width <= 2 * radius and is_struck { is_hit }
  claim if width >= 2 * radius + 2 and is_hit { is_struck }
}

proof fn blocked_is_obstructed(survey: Survey, door: Door) {
  spec is_blocked = faults.is_blocked(door, survey.marks.points, survey.plan)
  claim if is_obstructed(survey, door, 0) { is_blocked }
  claim if is_blocked { is_obstructed(survey, door, 3) }

  spec plan = survey.plan
  spec edge = seating.counter_edge(plan)
  spec width = plan.belt.plate + plan.belt.gap + 20 + 2 * plan.counter.depth
  spec landing = Landing(door, plan.room)
  spec exact = landing_of(door, plan.room)

  prove every mark in survey.marks.points {
    if landing.shape().is_hit_by(mark, edge) {
      exact.is_struck(mark, width + 3)
    } else {
      not exact.is_struck(mark, width)
    }
  } by {
    near_its_landing(door, plan.room, mark, edge, width)
    near_its_landing(door, plan.room, mark, edge, width + 3)
  }
}

// A diner is a circle 500 mm across.
pub proof fn every_landing_is_clear(survey: Survey, service: Service, door: Door, spot: Spot) {
  require identical(survey.service(), some(service)), survey.plan.room.doors.has(door)
  claim not is_obstructed(survey, door, 0)
  claim if service.stools.has(spot) {
    not landing_of(door, survey.plan.room).is_struck(spot.stool, 500)
  }

  blocked_is_obstructed(survey, door)
  near_its_landing(door, survey.plan.room, spot.stool, 250, 500)
}

pub proof fn no_clear_door_is_blocked(survey: Survey, index: Size) {
  require survey.faults.has(:door_blocked(index))

  spec doors = survey.plan.room.doors
  claim index < doors.size and is_obstructed(survey, doors[index], 3)

  blocked_is_obstructed(survey, doors[index])
}
