import ./helpers { ell_route, oblong, route_through }
import ./model

type Spot = Int where 0 <= it <= 40

fn shortest(route: Loop, link: LinkLength) -> Chain? { closings(route, link).first() }

test "the take-up slides by half the slack, and nothing else moves" {
  // 15,141.6 mm is 41.6 mm more than 151 links, and the west straight moves east to lose it.
  chain = shortest(oblong().route, 100.0) else panic("it didn't close")
  expect chain.links == 151
  expect chain.taken_up.is_near(-41.59, 0.01) and chain.slide.is_near(20.80, 0.01)
  expect chain.track.legs.map(leg => leg.bend.corner.rounded().x) == [1021, 7000, 7000, 1021]
  expect chain.bends == [78_530, 78_530, 78_530, 78_530]
  expect chain.straights == [497_920, 100_000, 497_920, 100_040]
}

test "a link is added when that's nearer" {
  // 199 links of 76.2 mm are 15,163.8 mm.
  chain = shortest(Loop { ..oblong().route, take_up: 0 }, 76.2) else panic("it didn't close")
  expect chain.links == 199 and chain.length() == 1_516_380
  expect chain.track.legs.map(leg => leg.bend.corner.rounded().y) == [1989, 1989, 4000, 4000]
}

test "a straight between a left bend and a right one can't take up slack" {
  expect shortest(ell_route(0, take_up: 1), 100.0) is none
  expect shortest(ell_route(0, take_up: 3), 100.0) is not none
}

test "a half-circle end takes up slack, though it has no straight to speak of" {
  route = route_through([(0, 0), (4000, 0), (4000, 600), (0, 600)], take_up: 1)
  chain = shortest(route, 76.2) else panic("it didn't close")
  expect (chain.bends + chain.straights).all(piece => piece >= 0)
}

test "a loop that's all in one spot has no chain" {
  expect shortest(route_through([(900, 900), (900, 900), (900, 900)]), 100.0) is none
}

test "a slide is found though the loop grows again beyond it" {
  // Sliding C–D south flattens the bulge, which loses 6.6 mm, and then makes one the other way.
  bulge = [(1000, 2000), (2000, 2000), (3500, 1900), (4500, 1900), (6000, 2000), (7009, 2000)]
  route = route_through(bulge[..] + [(7009, 4000), (1000, 4000)], take_up: 2)
  chain = shortest(route, 76.2) else panic("it didn't close")
  expect chain.links == 199 and chain.taken_up.is_near(-2.4, 0.01) and 20.0 < chain.slide < 21.0
}

// Returns whether the loop closed.
fn closes_as_the_model_does(route: Loop, link: LinkLength) -> Bool {
  chains = closings(route, link)
  for side in [1.0, -1.0] {
    found = chains.filter(chain => 1.0.copysign(chain.slide) == side)
    expect found.size <= 1
    check_slide_to(side, found.first(), route, link)
  }

  expect chains.map(chain => chain.slide.abs()) == chains.map(chain => chain.slide.abs()).sorted()
  not chains.is_empty()
}

// Slides are tried every 5 mm, so only one whose effect lasts for less than that may be missed.
fn check_slide_to(side: F64, found: Chain?, route: Loop, link: LinkLength) {
  link_mm = F64(link.units) / 100.0
  latest = model.least_slide_to(side, route, link_mm, lasting: 4)
  chain = found else {
    expect latest is none
    return
  }

  earliest = model.least_slide_to(side, route, link_mm) else panic("the model finds no slide")

  // Halving stops a hair short of the answer, which shows when that's a whole millimetre.
  expect F64(earliest - 1) - 1e-6 <= chain.slide.abs() <= F64(latest else 250)
  expect model.length(model.arcs(route, chain.slide)).is_near(F64(chain.links) * link_mm, 0.001)
  for i, corner in model.corners(route, chain.slide) {
    expect (chain.track.legs[i].bend.corner - corner).length() < 1e-6
  }

  expect chain.track.length().is_near(F64(chain.links * link.units) / 100.0, 0.001)
  expect chain.taken_up.abs() <= F64(link.units) / 100.0 + 0.001
  piece_count = chain.bends.size + chain.straights.size
  for i, leg in chain.track.legs {
    expect chain.straights[i] >= 0
    expect F64(chain.bends[i]).is_near(leg.bend.length() * 100.0, 10.0)
    expect F64(chain.straights[i]).is_near(leg.straight * 100.0, 10.0 * F64(piece_count))
  }
}

test "a loop closes just when it can, as long as its links and with its pieces as drawn" (
  a: (Spot, Spot),
  b: (Spot, Spot),
  more: [(Spot, Spot)],
  link: LinkLength,
  take_up: u8,
) {
  spots = [(20, 5), a, b] + more[..min(more.size, 8)]
  corners = spots.map(((x, y)) => (x * 250, y * 250))
  _ = closes_as_the_model_does(route_through(corners, take_up: Int(take_up) % corners.size), link)
}

// Random corners seldom make a take-up that's nearly in line with its neighbours, and has so little
// effect that whether it's enough is a close thing.
test "a shallow bulge closes just when it can" {
  var closed = 0
  for east in 7000..7050 {
    for y in [1850, 1900, 1980, 2000, 2120] {
      bulge = [(1000, 2000), (2000, 2000), (3500, y), (4500, y), (6000, 2000), (east, 2000)]
      route = route_through(bulge[..] + [(east, 4000), (1000, 4000)], take_up: 2)
      if closes_as_the_model_does(route, 100.0) { closed += 1 }
    }
  }

  // Both answers have to come up, or this would check only one of them.
  expect 100 < closed < 250
}
