// Closing the loop with a whole number of links.
//
// No straight in a closed loop can change length alone. So the take-up straight sits on a frame
// that slides sideways, carrying its two bends, until the track is just as long as the chain.
import ./belt { LinkLength, in_mm }
import ./plan { Loop }
import ./track { Track, Waypoint }
import ./vector { Vector }

// How far the take-up frame can slide either way.
pub const travel = 250

// How far apart the slides are that are tried.
const notch = 5

// How nearly the track's length has to match the chain's.
const tolerance = 0.001

pub type Chain {
  pub readonly track: Track,
  pub readonly links: Size,
  pub readonly link: LinkLength,
  pub readonly slide: F64,     // How far the take-up straight has moved to its right.
  pub readonly taken_up: F64,  // How much longer that has made the loop.

  // The length of the piece of track at each corner, and of the one after it, in hundredths of a
  // millimetre.
  pub readonly bends: List<Int>,
  pub readonly straights: List<Int>,
}
  claim @links >= 1 and @bends.sum() + @straights.sum() == @links * @link.units
  claim @track.length().is_near(F64(@links) * (F64(@link.units) / 100.0), tolerance)

// In hundredths of a millimetre.
pub fn Chain.length(self) -> Int { @links * @link.units }

data Fit { links: Size, slide: F64 }

type Way = right | left

// The chain for the shortest slide each way, with the shorter first. There are none if no slide of
// the chosen straight gives a whole number of links, as when it lies between a left bend and a
// right one, and gains on one side what it loses on the other.
pub fn closings(route: Loop, link: LinkLength) -> List<Chain> {
  spec found = [close(route, link, :right), close(route, link, :left)]
  claim result.size == found.count(closed => closed is not none)
  claim every chain in result {
    any closed in found { identical(closed, some(chain)) }
  }

  claim every closed in found {
    closed is none or (any chain in result { identical(closed, some(chain)) })
  }

  claim if result is [shorter, longer] { not longer.slide.abs() < shorter.slide.abs() }

  match (close(route, link, :right), close(route, link, :left)) {
    (some(right), some(left)) => if left.slide.abs() < right.slide.abs() {
      [left, right]
    } else {
      [right, left]
    }
    (some(only), none) | (none, some(only)) => [only]
    (none, none) => []
  }
}

fn close(route: Loop, link: LinkLength, way: Way) -> Chain? {
  claim if result is some(chain) { chain.link == link }

  // The track is the owner's, and only the take-up straight's two corners have moved.
  claim if result is some(chain) {
    identical(chain.track, slid_track(route, chain.slide)) and keeps_corners(chain.track, route)
  }

  // Every piece is as long as its part of that track, but for the take-up straight.
  claim if result is some(chain) {
    chain.bends.size == chain.track.legs.size
      and chain.straights.size == chain.track.legs.size
      and (every i, leg in chain.track.legs {
        chain.bends[i] == 10 * tenths(leg.bend.length())
          and (i == route.take_up or chain.straights[i] == 10 * tenths(leg.straight))
      })
  }

  Fit { links, slide } = try shortest_slide(route, in_mm(link.units), way)
  if links == 0 { return none }
  track = slid_track(route, slide)
  bends = measure(track.legs.map(leg => leg.bend.length()))
  straights = measure(track.legs.map(leg => leg.straight))
  Chain {
    track,
    links,
    link,
    slide,
    taken_up: track.length() - drawn_track(route).length(),
    straights: take_up(straights, route.take_up, links * link.units - bends.sum()),
    bends,
  }
}

// The track as the owner drew it, before any slack is taken up.
pub fn drawn_track(route: Loop) -> Track { slid_track(route, 0.0) }

spec fn keeps_corners(track: Track, route: Loop) -> Bool {
  track.legs.size == route.corners.size
    and (every i, corner in route.corners {
      i == route.take_up
        or i == (route.take_up + 1) % route.corners.size
        or identical(track.legs[i].bend.corner, Vector { x: F64(corner.x), y: F64(corner.y) })
    })
}

fn slid_track(route: Loop, slide: F64) -> Track {
  claim keeps_corners(result, route)

  var waypoints = route.corners.map(corner => Waypoint {
    at: Vector.of(corner.point()),
    radius: F64(corner.radius),
  })

  (from, to) = (route.take_up, route.after(route.take_up))

  // A straight of no length points the way that the belt came to it.
  var behind = from
  while behind != to and route.is_doubled(behind) {
    behind = (behind + waypoints.size - 1) % waypoints.size
  }

  shift = Vector.toward((waypoints[to].at - waypoints[behind].at).heading()).turned_right() * slide
  waypoints[from].at += shift
  waypoints[to].at += shift
  Track(waypoints)
}

// Moves the frame out a notch at a time, until the track passes a whole number of links. The end of
// its travel isn't enough to go by, since the loop may shrink and then grow again.
fn shortest_slide(route: Loop, link: F64, way: Way) -> Fit? {
  claim if result is some(fit) {
    slid_track(route, fit.slide).length().is_near(F64(fit.links) * link, tolerance)
  }

  fewer = (drawn_track(route).length() / link).floor().to_int_clamped(0, 1_000_000)
  step = F64(if way == :right { notch } else { -notch })
  for notches in 0..travel / notch {
    (near, far) = (F64(notches) * step, F64(notches + 1) * step)
    length = slid_track(route, far).length()
    if F64(fewer) * link <= length < F64(fewer + 1) * link { continue }
    links = if length < F64(fewer) * link { fewer } else { fewer + 1 }
    if slide_for(route, F64(links) * link, near, far) is some(slide) { return Fit { links, slide } }
  }

  none
}

// Finds by halving the slide, between these two, that gives the track this length.
fn slide_for(route: Loop, length: F64, from: F64, to: F64) -> F64? {
  is_short = slid_track(route, from).length() < length
  var near = from, far = to
  for _ in 0..28 {
    middle = (near + far) / 2.0
    if is_short == (slid_track(route, middle).length() < length) {
      near = middle
    } else {
      far = middle
    }
  }

  if slid_track(route, near).length().is_near(length, tolerance) { near } else { none }
}

// Lengths are rounded down to a tenth, so that the take-up straight is never left with less than
// nothing.
fn measure(lengths: [F64]) -> List<Int> {
  claim result.size == lengths.size
  claim every i, length in lengths { result[i] == 10 * tenths(length) }

  lengths.map(length => 10 * tenths(length))
}

fn tenths(length: F64) -> Int {
  claim if 0.0 <= length <= 100_000.0 { -0.002 <= length * 10.0 - F64(result) <= 1.0 }

  (length * 10.0 + 0.001).floor().to_int_clamped(0)
}

// Makes the pieces add up to `total`, by changing only the chosen one.
fn take_up(take pieces: List<Int>, chosen: Size, total: Int) -> List<Int> {
  require chosen < pieces.size
  claim result.sum() == total and result.size == pieces.size
  claim every i in 0..pieces.size { i == chosen or result[i] == (old pieces)[i] }

  pieces[chosen] += total - pieces.sum()
  pieces
}
