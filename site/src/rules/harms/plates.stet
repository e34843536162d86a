// What must never happen to the plates, however many the owner asks for.
part of harms

// How many links it is from a plate back to the next. The marked plate follows the last.
spec fn to_next(service: Service, plate: Int) -> Int {
  require 0 <= plate < service.plates.size

  (if plate == service.plates.size - 1 { service.chain.links } else { service.plates[plate + 1] })
    - service.plates[plate]
}

// Rounding down leaves a plate its share of the links, or else one more.
proof fn rounded_share(links: Int, count: Int, plate: Int) {
  require links >= 0, 0 <= plate < count
  claim 0 <= (plate + 1) * links / count - plate * links / count - links / count <= 1
  claim if plate == count - 1 { (plate + 1) * links / count == links }
}

proof fn has_its_share(belt: Belt, service: Service, plate: Int) {
  require service.pitch >= 1, 0 <= plate < service.plates.size
  require service.plates == spacing.plate_links(belt, service.chain.links, service.pitch)
  claim to_next(service, plate) >= service.pitch
  claim belt.is_filled
    or 0 <= to_next(service, plate) - service.chain.links / service.plates.size <= 1

  rounded_share(service.chain.links, service.plates.size, plate)
}

// No two plates are closer than a spacing that clears every bend, and none is left off a belt that
// has room for it.
pub proof fn no_plates_are_crowded(survey: Survey, service: Service, plate: Size) {
  require identical(survey.service(), some(service))

  spec belt = survey.plan.belt
  claim if plate < service.plates.size {
    to_next(service, plate) >= service.pitch
      and to_next(service, plate) * service.chain.link.units > belt.plate * 100
  }

  claim if not belt.is_filled {
    service.plates.size <= belt.plates_wanted
      and (service.plates.size == belt.plates_wanted)
        == (belt.plates_wanted * service.pitch <= service.chain.links)
  }

  if plate < service.plates.size { has_its_share(belt, service, plate) }
}

// No diner has a long wait after a bunch of plates, and none waits longer than the page says.
pub proof fn no_plates_are_bunched(survey: Survey, service: Service, one: Size, other: Size) {
  require identical(survey.service(), some(service))
  require not survey.plan.belt.is_filled, one < service.plates.size, other < service.plates.size
  claim to_next(service, one) - to_next(service, other) <= 1
  claim service.spread is some(shown)
    and shown.shortest <= to_next(service, one) <= shown.longest
    and shown.longest - shown.shortest <= 1

  spec count = service.plates.size
  prove every plate in 0..count {
    0 <= to_next(service, plate) - service.chain.links / count <= 1
  } by {
    has_its_share(survey.plan.belt, service, plate)
  }
}

// A plate that does all of its laps is still fresh as it comes off.
pub proof fn no_plate_goes_stale(survey: Survey, service: Service) {
  require identical(survey.service(), some(service))

  spec belt = survey.plan.belt
  claim service.laps * service.chain.links * belt.link.units
    <= belt.fresh_for * 60 * belt.speed * 100
}
