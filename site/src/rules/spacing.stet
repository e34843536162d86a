// How closely plates can ride.
//
// Two plates that are `arc` apart along the belt are only a chord apart on a bend, which is
// 2r·sin(arc/2r). That's never less than arc − arc³/24r², and is within a hair of it on any bend
// that a belt can take. So the rule uses the second form, which needs only whole numbers.
import ./belt { Belt, in_mm, units_per_mm }
import ./timing

// Whether plates that ride this many links apart keep their gap on a bend of this radius.
pub fn clears(belt: Belt, links: Int, radius: Int) -> Bool {
  // These are in hundredths of a millimetre, as the link is.
  (arc, needed, r) =
    (links * belt.link.units, belt.plate_room() * units_per_mm, radius * units_per_mm)
  24 * r * r * (arc - needed) >= arc * arc * arc
}

pub proof fn clears_wider(belt: Belt, links: Int, radius: Int, wider: Int) {
  require links >= 1, 0 < radius <= wider, clears(belt, links, radius)
  claim clears(belt, links, wider)

  prove links * belt.link.units > belt.plate_room() * units_per_mm
  prove radius * radius <= wider * wider
}

// Plates clear the tightest bend when they're two or three of its radii apart.
proof fn a_diameter_clears(belt: Belt, links: Int) {
  require belt.least_radius() * 200 <= links * belt.link.units <= belt.least_radius() * 300
  claim clears(belt, links, belt.least_radius())

  spec r = belt.least_radius() * units_per_mm
  spec arc = links * belt.link.units
  spec needed = belt.plate_room() * units_per_mm

  // The formula gives a chord of at least 5r/3 for such an arc, and no plate needs more than that.
  prove 3 * needed <= 5 * r
  prove (arc - 2 * r) * (3 * r - arc) * (arc + 5 * r) >= 0
}

// The fewest links from one plate to the next.
pub fn pitch_links(belt: Belt, tightest_radius: Int) -> Int {
  require tightest_radius >= belt.least_radius()
  claim result >= 1 and clears(belt, result, tightest_radius)
  claim every fewer in 1..result { not clears(belt, fewer, tightest_radius) }

  // Plates never touch on a straight either.
  claim result * belt.link.units > belt.plate * 100

  // There always is such a spacing, so the search can't hang the page.
  claim terminates

  spec enough = (belt.least_radius() * 200).ceil_div(belt.link.units)
  proof a_diameter_clears(belt, enough)
  proof clears_wider(belt, enough, belt.least_radius(), tightest_radius)

  var links = 1
  while not clears(belt, links, tightest_radius) {
    invariant 1 <= links <= enough
    decreases enough - links

    links += 1
  }

  links
}

// There are as many plates as the owner wants, or else there isn't room for one more.
pub spec fn is_plate_count(count: Int, belt: Belt, chain_links: Int, pitch: Int) -> Bool {
  count * pitch <= chain_links
    and (belt.is_filled or count <= belt.plates_wanted)
    and ((not belt.is_filled and count == belt.plates_wanted) or chain_links < (count + 1) * pitch)
}

// The link that each plate rides on, counting back from the marked plate's.
pub fn plate_links(belt: Belt, chain_links: Size, pitch: Int) -> List<Int> {
  require pitch >= 1

  // No two plates are closer than the pitch, whichever way round the loop it's measured.
  claim every later in 0..result.size {
    every earlier in 0..later {
      pitch <= result[later] - result[earlier] <= chain_links - pitch
    }
  }

  claim is_plate_count(result.size, belt, chain_links, pitch)

  // Unless they fill the belt, they're spread evenly.
  claim every plate, link in result {
    link == if belt.is_filled { plate * pitch } else { plate * chain_links / result.size }
  }

  most = chain_links / pitch

  // Links that are left over widen the gap behind the last plate.
  if belt.is_filled { return List.filled_by(most, plate => plate * pitch) }

  // Any more would ride too close to clear the tightest bend.
  count = min(belt.plates_wanted, most)
  List.filled_by(count, plate => plate * chain_links / count)
}

// The distances between neighbouring plates, in links.
pub data Spread { shortest: Int, longest: Int }

// How many links it is from a plate back to the next. The marked plate follows the last.
spec fn links_behind(plates: [Int], plate: Int, chain_links: Int) -> Int {
  require 0 <= plate < plates.size

  (if plate == plates.size - 1 { chain_links } else { plates[plate + 1] }) - plates[plate]
}

pub spec fn is_spread_of(found: Spread?, plates: [Int], chain_links: Int) -> Bool {
  Spread { shortest, longest } = found else return plates.is_empty()
  (every plate in 0..plates.size {
    shortest <= links_behind(plates, plate, chain_links) <= longest
  })
    and (any plate in 0..plates.size { links_behind(plates, plate, chain_links) == shortest })
    and (any plate in 0..plates.size { links_behind(plates, plate, chain_links) == longest })
}

pub fn spread(plates: [Int], chain_links: Size) -> Spread? {
  claim is_spread_of(result, plates, chain_links)

  distances = List.filled_by(plates.size, i => (plates.get(i + 1) else chain_links) - plates[i])
  Spread { shortest: try distances.min(), longest: try distances.max() }
}

// How the plates ride on a chain.
pub data Plating { pitch: Int, plates: List<Int>, spread: Spread? }

pub fn Plating.new(belt: Belt, chain_links: Size, tightest_radius: Int) -> Plating {
  pitch = pitch_links(belt, tightest_radius)
  plates = plate_links(belt, chain_links, pitch)
  Plating { pitch, spread: if belt.is_filled { none } else { spread(plates, chain_links) }, plates }
}

// The longest that a diner waits from one plate to the next, in seconds.
pub fn Spread.wait(self, belt: Belt) -> Int {
  claim 2 * (result * belt.speed * 100 - @longest * belt.link.units).abs() <= belt.speed * 100

  timing.seconds_to_ride(@longest * belt.link.units, belt)
}

// The room between the rims of two plates on a bend, which is negative if they overlap.
pub fn gap_on_bend(belt: Belt, links: Int, radius: Int) -> F64 {
  arc = in_mm(links * belt.link.units)
  2.0 * F64(radius) * (arc / (2.0 * F64(radius))).sin() - F64(belt.plate)
}

// The tightest bend, up to `most`, on which plates could ride this many links apart.
pub fn radius_for(belt: Belt, links: Int, most: Int) -> Int? {
  claim if result is some(radius) {
    belt.least_radius() <= radius <= most and clears(belt, links, radius)
  }

  claim every tighter in belt.least_radius()..(result else most + 1) {
    not clears(belt, links, tighter)
  }

  for radius in belt.least_radius()..=most {
    if clears(belt, links, radius) { return radius }
  }

  none
}
