// No seat is counted that a diner couldn't walk to, and none is cut off that one easily could.
part of harms

// A walker who's this wide overlaps no wall, pillar, kitchen, belt, counter or diner.
spec fn can_stand(survey: Survey, service: Service, at: Point, width: Int) -> Bool {
  (plan, room) = (survey.plan, survey.plan.room)
  past_counter = plan.belt.plate + plan.belt.gap + 20 + 2 * plan.counter.depth + width
  is_indoors(room, at, width)
    and (every pillar in room.pillars { not strikes(pillar, at, width) })
    and 4 * squared_distance_from_kitchen(room.kitchen, at) >= width * width
    and (every mark in survey.marks.points { is_outside(at, mark, past_counter) })
    and (every spot in service.stools { is_outside(at, spot.stool, 500 + width) })
}

// The point is outside a circle that's this wide, or on its edge.
spec fn is_outside(at: Point, centre: Point, width: Int) -> Bool {
  4 * squared_distance(at, centre) >= width * width
}

spec fn is_on_a_landing(room: Room, at: Point) -> Bool {
  any door in room.doors {
    landing = landing_of(door, room)
    landing.west <= 2 * at.x <= landing.east and landing.north <= 2 * at.y <= landing.south
  }
}

// A walker who's this wide goes from a landing to within `gap` of the diner.
spec fn is_walk(
  survey: Survey,
  service: Service,
  walk: [Point],
  width: Int,
  gap: Int,
  diner: Point,
) -> Bool {
  span = width + 2 * gap + 500
  walk.size > 0
    and is_on_a_landing(survey.plan.room, walk[0])
    and (every at in walk { can_stand(survey, service, at, width) })
    and 4 * squared_distance(walk[walk.size - 1], diner) <= span * span
}

spec fn has_steps_of(longest: Int, walk: [Point]) -> Bool {
  every i in 1..walk.size { squared_distance(walk[i - 1], walk[i]) <= longest * longest }
}

// The walker is 3 mm wider than the aisle, which is more than a step of 30 mm can cut off a corner.
spec fn can_walk_to(survey: Survey, service: Service, diner: Point) -> Bool {
  any walk: [Point] {
    is_walk(survey, service, walk, survey.plan.room.aisle + 3, 150, diner)
      and has_steps_of(30, walk)
  }
}

pub proof fn every_seat_can_be_walked_to(survey: Survey, service: Service, index: Size) {
  require identical(survey.service(), some(service)),
    index < service.seats.size,
    survey.plan.room.doors.size > 0

  spec room = survey.plan.room
  spec diner = service.seats[index].spot.stool
  claim can_walk_to(survey, service, diner)

  prove every course: Course {
    every flood: Flood {
      if is_flood_of(survey, service, course, flood) { can_walk_to(survey, service, diner) }
    }
  } by {
    prove aisles.comes_near(flood, service.spots()[index], room)
    prove every node in 0..flood.open.size {
      if flood.has(node) and grid.is_within(room.aisle / 2 + 400, grid.point(node), diner) {
        can_walk_to(survey, service, diner)
      }
    } by {
      retraces(survey, service, course, flood, node, diner)
    }
  }
}

spec fn is_flood_of(survey: Survey, service: Service, course: Course, flood: Flood) -> Bool {
  is_course_of(survey, service, course)
    and aisles.is_explored(flood, course, survey.plan.room)
    and aisles.divides(flood, service.spots(), service.cut_off, survey.plan.room)
}

proof fn retraces(
  survey: Survey,
  service: Service,
  course: Course,
  flood: Flood,
  node: Int,
  diner: Point,
) {
  spec room = survey.plan.room

  require is_course_of(survey, service, course), aisles.is_explored(flood, course, room)
  require flood.has(node), grid.is_within(room.aisle / 2 + 400, grid.point(node), diner)

  claim can_walk_to(survey, service, diner)

  spec way = flood.way_to(node)
  spec first = grid.point(way[0])
  prove aisles.is_entrance(way[0], course, room)
  if room.doors.first_where(it => aisles.is_first_step(first, Landing(it, room), course))
      is some(door) {
    spec start = Landing(door, room).nearest(first)
    spec walk = [start] + way.map(it => grid.point(it))
    follows_the_way(course, flood, room, way, start)
    prove every at in walk { can_stand(survey, service, at, room.aisle + 3) } by {
      open_is_clear(survey, service, course, at)
    }

    smaller_square(2 * (room.aisle / 2 + 400), room.aisle + 803)
    prove is_on_a_landing(room, start)
  }
}

proof fn follows_the_way(course: Course, flood: Flood, room: Room, way: [Int], start: Point) {
  require aisles.is_explored(flood, course, room), way.size > 0, course.is_open(start)
  require every node in way { 0 <= node < flood.open.size and flood.open[node] }
  require every i in 1..way.size { grid.are_adjacent(way[i - 1], way[i]) }
  require (grid.point(way[0]).x - start.x).abs() <= 16, (grid.point(way[0]).y - start.y).abs() <= 16

  spec walk = [start] + way.map(it => grid.point(it))
  claim every at in walk { course.is_open(at) }
  claim has_steps_of(30, walk)

  smaller_square((grid.point(way[0]).x - start.x).abs(), 16)
  smaller_square((grid.point(way[0]).y - start.y).abs(), 16)

  // No step goes off the end of a row, since nobody can stand on the west wall.
  prove every i in 1..way.size {
    squared_distance(grid.point(way[i - 1]), grid.point(way[i])) == 900
  }
}

spec fn is_course_of(survey: Survey, service: Service, course: Course) -> Bool {
  aisles.is_course_of(course, survey.plan, survey.marks.points, service.stools)
}

// A circle round a mark or a stool is hit just when it's too near.
proof fn near_a_circle(centre: Point, rounding: Int, at: Point, radius: Int, width: Int) {
  require 0 <= rounding <= 1000, 0 <= radius <= 1000, width >= 0

  spec span = 2 * (rounding + radius)
  spec is_hit = Shape { core: centre.box(), rounding }.is_hit_by(at, radius)
  claim if width <= span and not is_hit { is_outside(at, centre, width) }
  claim if width >= span and is_hit { not is_outside(at, centre, width) }
}

proof fn open_is_clear(survey: Survey, service: Service, course: Course, at: Point) {
  require is_course_of(survey, service, course), course.is_open(at)

  spec plan = survey.plan
  spec width = plan.room.aisle + 3
  claim can_stand(survey, service, at, width)

  spec past_counter = plan.belt.plate + plan.belt.gap + 20 + 2 * plan.counter.depth + width
  smaller_square(width, 2 * course.radius)
  prove not Shape { core: plan.room.kitchen.box() }.is_hit_by(at, course.radius)
  prove every pillar in plan.room.pillars { not strikes(pillar, at, width) } by {
    clear_of_its_shape(pillar, at, course.radius, width)
  }

  prove every mark in survey.marks.points { is_outside(at, mark, past_counter) } by {
    near_a_circle(mark, seating.counter_edge(plan), at, course.radius, past_counter)
  }

  prove every spot in service.stools { is_outside(at, spot.stool, 500 + width) } by {
    near_a_circle(spot.stool, 250, at, course.radius, 500 + width)
  }
}

pub proof fn no_seat_within_easy_reach_is_cut_off(
  survey: Survey,
  service: Service,
  spot: Spot,
  walk: [Point],
) {
  spec room = survey.plan.room

  require identical(survey.service(), some(service)), service.stools.has(spot)
  require is_walk(survey, service, walk, room.aisle + 50, 75, spot.stool), has_steps_of(1, walk)

  claim service.spots().has(spot)

  prove every course: Course {
    every flood: Flood {
      if is_flood_of(survey, service, course, flood) { not service.cut_off.has(spot) }
    }
  } by {
    shadows(survey, service, course, flood, spot, walk)
  }

  prove not service.cut_off.has(spot) and (service.spots() + service.cut_off).has(spot)
}

proof fn shadows(
  survey: Survey,
  service: Service,
  course: Course,
  flood: Flood,
  spot: Spot,
  walk: [Point],
) {
  spec room = survey.plan.room

  require is_course_of(survey, service, course), aisles.is_explored(flood, course, room)
  require is_walk(survey, service, walk, room.aisle + 50, 75, spot.stool), has_steps_of(1, walk)

  claim aisles.comes_near(flood, spot, room)

  spec end = walk[walk.size - 1]
  prove every at in walk { is_roomy_on(course, at) } by {
    wide_is_roomy(survey, service, course, at)
  }

  enters_beside(course, flood, room, walk[0])
  keeps_beside(course, flood, room, walk, walk.size - 1)
  stays_within_reach(end, spot.stool, room.aisle)
}

// There's 22 mm to spare on every side.
spec fn is_roomy_on(course: Course, at: Point) -> Bool {
  course.floor.holds(at, course.radius + 22)
    and (every shape in course.obstacles { not shape.is_hit_by(at, course.radius + 22) })
}

proof fn wide_is_roomy(survey: Survey, service: Service, course: Course, at: Point) {
  spec plan = survey.plan
  spec width = plan.room.aisle + 50

  require is_course_of(survey, service, course), can_stand(survey, service, at, width)

  claim is_roomy_on(course, at)

  spec radius = course.radius + 22
  spec edge = seating.counter_edge(plan)
  smaller_square(2 * radius, width)
  prove every pillar in plan.room.pillars { not pillar.shape().is_hit_by(at, radius) } by {
    near_its_shape(pillar, at, radius, width)
  }

  prove every mark in survey.marks.points {
    not Shape { core: mark.box(), rounding: edge }.is_hit_by(at, radius)
  } by {
    near_a_circle(
      mark,
      edge,
      at,
      radius,
      plan.belt.plate + plan.belt.gap + 20 + 2 * plan.counter.depth + width,
    )
  }

  prove every spot in service.stools {
    not Shape { core: spot.stool.box(), rounding: 250 }.is_hit_by(at, radius)
  }
}

spec fn nearest_node(at: Point) -> Int { (at.y + 15) / 30 * grid.columns + (at.x + 15) / 30 }

spec fn is_beside(one: Point, other: Point) -> Bool {
  (one.x - other.x).abs() <= 15 and (one.y - other.y).abs() <= 15
}

proof fn beside_its_node(at: Point) {
  require 0 <= at.x <= 19_990, 0 <= at.y <= 19_990
  claim is_beside(at, grid.point(nearest_node(at)))
}

// Going 15 mm each way adds under 22 mm to a distance.
proof fn half_a_diagonal(x: Int, y: Int, further_x: Int, further_y: Int, distance: Int) {
  require x >= 0, y >= 0, 0 <= further_x <= x + 15, 0 <= further_y <= y + 15, distance >= 0
  claim if x * x + y * y <= distance * distance {
    further_x * further_x + further_y * further_y < (distance + 22) * (distance + 22)
  }

  if x * x + y * y <= distance * distance {
    smaller_square(further_x, x + 15)
    smaller_square(further_y, y + 15)
    prove (x - y) * (x - y) >= 0
    prove (x + y) * (x + y) <= 2 * distance * distance
    if 15 * (x + y) > 22 * distance { smaller_square(22 * distance + 1, 15 * (x + y)) }
    prove 15 * (x + y) <= 22 * distance
  }
}

proof fn open_beside(course: Course, at: Point, near: Point) {
  require is_roomy_on(course, at), is_beside(at, near)
  claim course.is_open(near)

  prove every shape in course.obstacles { not shape.is_hit_by(near, course.radius) } by {
    spec box = shape.core
    half_a_diagonal(
      box.gap_across(near),
      box.gap_down(near),
      box.gap_across(at),
      box.gap_down(at),
      shape.rounding + course.radius,
    )
  }
}

proof fn its_node_is_open(course: Course, flood: Flood, room: Room, at: Point) {
  require aisles.is_explored(flood, course, room), is_roomy_on(course, at)
  claim 0 <= nearest_node(at) < flood.open.size and flood.open[nearest_node(at)]

  open_beside(course, at, grid.point(nearest_node(at)))
}

proof fn enters_beside(course: Course, flood: Flood, room: Room, at: Point) {
  require aisles.is_explored(flood, course, room),
    is_roomy_on(course, at),
    is_on_a_landing(room, at)
  claim flood.has(nearest_node(at))

  beside_its_node(at)
  spec to = grid.point(nearest_node(at))
  prove every door in room.doors {
    if landing_of(door, room).gap_across(at) == 0 and landing_of(door, room).gap_down(at) == 0 {
      aisles.is_first_step(to, Landing(door, room), course)
    }
  } by {
    open_beside(course, at, Landing(door, room).nearest(to))
  }
}

proof fn steps_to_a_neighbour(from: Point, to: Point) {
  require squared_distance(from, to) <= 1, from.x > 0, from.y > 0
  claim nearest_node(from) == nearest_node(to)
    or grid.are_adjacent(nearest_node(from), nearest_node(to))

  prove (from.x - to.x).abs() + (from.y - to.y).abs() <= 1
}

proof fn keeps_beside(course: Course, flood: Flood, room: Room, walk: [Point], steps: Size) {
  require aisles.is_explored(flood, course, room), has_steps_of(1, walk), steps < walk.size
  require flood.has(nearest_node(walk[0])), every at in walk { is_roomy_on(course, at) }
  claim flood.has(nearest_node(walk[steps]))

  if steps > 0 {
    keeps_beside(course, flood, room, walk, steps - 1)
    its_node_is_open(course, flood, room, walk[steps])
    steps_to_a_neighbour(walk[steps - 1], walk[steps])
  }
}

proof fn stays_within_reach(at: Point, diner: Point, aisle: Int) {
  require 0 <= at.x <= 19_990, 0 <= at.y <= 19_990, 450 <= aisle <= 1200
  require 4 * squared_distance(at, diner) <= (aisle + 700) * (aisle + 700)

  spec near = grid.point(nearest_node(at))
  claim grid.is_within(aisle / 2 + 400, near, diner)

  smaller_square(aisle + 700, 2 * (aisle / 2 + 378))
  half_a_diagonal(
    (at.x - diner.x).abs(),
    (at.y - diner.y).abs(),
    (near.x - diner.x).abs(),
    (near.y - diner.y).abs(),
    aisle / 2 + 378,
  )
}
