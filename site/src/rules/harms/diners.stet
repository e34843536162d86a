// No diner is short of room, and no place that has room goes without a stool.
part of harms

// So what's said of every stool holds for every seat.
pub proof fn each_stool_counts_or_is_cut_off(survey: Survey, service: Service) {
  require identical(survey.service(), some(service))
  claim every seat in service.seats { service.stools.has(seat.spot) }
  claim is_permutation(service.spots() + service.cut_off, service.stools)
  claim if survey.plan.room.doors.is_empty() { service.cut_off.is_empty() }

  prove every i in 0..service.seats.size {
    service.stools.has((service.spots() + service.cut_off)[i])
  }
}

// A diner is a circle 500 mm across.
pub proof fn no_diner_is_squeezed(survey: Survey, service: Service, spot: Spot, pillar: Pillar) {
  require identical(survey.service(), some(service)), service.stools.has(spot)

  spec room = survey.plan.room
  spec stool = spot.stool
  claim is_indoors(room, stool, 500)
  claim if room.pillars.has(pillar) { not strikes(pillar, stool, 500) }
  claim squared_distance_from_kitchen(room.kitchen, stool) >= 250 * 250

  // There's a whole counter between a diner and the rail of any stretch of the belt.
  spec reach = survey.plan.belt.plate / 2 + 10 + survey.plan.counter.depth + 250
  claim every mark in survey.marks.points { squared_distance(stool, mark) >= reach * reach }

  prove seating.is_free(spot, survey.marks.points, survey.plan)
  smaller_square(reach, seating.counter_edge(survey.plan) + 250)
  if room.pillars.has(pillar) { clear_of_its_shape(pillar, stool, 250, 500) }
}

pub proof fn no_two_diners_share_a_place(
  survey: Survey,
  service: Service,
  earlier: Size,
  later: Size,
) {
  require identical(survey.service(), some(service)), earlier < later < service.stools.size

  spec width = survey.plan.counter.seat_width
  spec one = service.stools[earlier]
  spec other = service.stools[later]
  claim squared_distance(one.stool, other.stool) >= width * width
  claim squared_distance(one.setting, other.setting) >= width * width

  prove seating.have_elbow_room(one, other, survey.plan)
}

// A diner is a circle 500 mm across, and a place setting is one as wide as the counter is deep.
spec fn is_roomy(spot: Spot, marks: [Point], plan: Plan) -> Bool {
  (room, depth) = (plan.room, plan.counter.depth)
  reach = (plan.belt.plate + plan.belt.gap + 20 + 3) / 2 + depth + 250
  is_indoors(room, spot.stool, 500)
    and squared_distance_from_kitchen(room.kitchen, spot.stool) >= 250 * 250
    and 4 * squared_distance_from_kitchen(room.kitchen, spot.setting) >= depth * depth
    and (every pillar in room.pillars {
      not strikes(pillar, spot.stool, 500 + 3) and not strikes(pillar, spot.setting, depth + 3)
    })
    and (every door in room.doors { not landing_of(door, room).is_struck(spot.stool, 500 + 3) })
    and (every mark in marks { squared_distance(spot.stool, mark) >= reach * reach })
}

// Wherever there's room for a diner, there's a stool, or one within a seat's width.
pub proof fn no_roomy_place_goes_unused(survey: Survey, service: Service, spot: Spot) {
  require identical(survey.service(), some(service)), spot.mark < survey.track.poses(10.0).size
  require spot == seating.spot_at(
    survey.track.poses(10.0),
    spot.mark,
    survey.track.is_clockwise(),
    survey.plan,
  )

  spec plan = survey.plan
  spec width = plan.counter.seat_width
  claim if is_roomy(spot, survey.marks.points, plan) {
    any taken in service.stools {
      squared_distance(taken.stool, spot.stool) < width * width
        or squared_distance(taken.setting, spot.setting) < width * width
    }
  }

  if is_roomy(spot, survey.marks.points, plan) {
    roomy_is_free(spot, survey.marks.points, plan)
    prove any taken in service.stools { not seating.have_elbow_room(taken, spot, plan) }
  }
}

proof fn roomy_is_free(spot: Spot, marks: [Point], plan: Plan) {
  require is_roomy(spot, marks, plan)
  claim seating.is_free(spot, marks, plan)

  spec depth = plan.counter.depth
  smaller_square(2 * (depth / 2), depth)
  prove every pillar in plan.room.pillars {
    not pillar.shape().is_hit_by(spot.stool, 250)
      and not pillar.shape().is_hit_by(spot.setting, depth / 2)
  } by {
    near_its_shape(pillar, spot.stool, 250, 500 + 3)
  }

  prove every door in plan.room.doors {
    not Landing(door, plan.room).shape().is_hit_by(spot.stool, 250)
  } by {
    near_its_landing(door, plan.room, spot.stool, 250, 500 + 3)
  }
}
