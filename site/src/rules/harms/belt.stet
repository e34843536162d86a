// No belt is built that strikes the room or hides a corner, and none is said to strike the room
// unless it does.
part of harms

// A plate has 10 mm to spare on every side, wherever it is on the belt.
pub proof fn no_plate_strikes_the_room(survey: Survey, mark: Point, pillar: Pillar) {
  require survey.is_accepted(), survey.marks.points.has(mark)

  spec width = survey.plan.belt.plate + 20
  claim is_indoors(survey.plan.room, mark, width)
  claim if survey.plan.room.pillars.has(pillar) { not strikes(pillar, mark, width) }

  if survey.plan.room.pillars.has(pillar) {
    clear_of_its_shape(pillar, mark, survey.plan.belt.half_width(), width)
  }
}

// Two corners in one spot are never built, and the owner isn't sent looking for a bend there.
pub proof fn no_corner_hides_another(survey: Survey, corner: Size, next: Size) {
  spec corners = survey.plan.route.corners

  require corner < corners.size, next == (corner + 1) % corners.size
  require corners[corner].x == corners[next].x, corners[corner].y == corners[next].y

  claim not survey.is_accepted()
  claim not survey.faults.has(:too_tight(corner)) and not survey.faults.has(:too_tight(next))
}

pub proof fn no_clear_belt_is_rejected(survey: Survey, fault: Fault) {
  require survey.faults.has(fault)

  spec room = survey.plan.room
  spec marks = survey.marks.points
  spec width = survey.plan.belt.plate + survey.plan.belt.gap + 20 + 3
  claim if fault is :hits_pillar(index) {
    index < room.pillars.size and (any mark in marks { strikes(room.pillars[index], mark, width) })
  }

  claim if fault is :hits_wall(at) { marks.has(at) and not is_indoors(room, at, width) }
  claim if fault is :misses_kitchen {
    every mark in marks { squared_distance_from_kitchen(room.kitchen, mark) > 0 }
  }

  prove every pillar in room.pillars {
    every mark in marks {
      not pillar.shape().is_hit_by(mark, survey.plan.belt.half_width())
        or strikes(pillar, mark, width)
    }
  } by {
    near_its_shape(pillar, mark, survey.plan.belt.half_width(), width)
  }
}
