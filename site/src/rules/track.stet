// The belt's centre line: straights between the corners, with a circular bend at each.
import math { pi, tau }
import ./vector { Vector }

pub data Waypoint { at: Vector, radius: F64 }

pub data Bend {
  corner: Vector,
  radius: F64,
  turn: F64,     // In radians. A right turn is positive.
  heading: F64,  // On the way in.
  setback: F64,  // From the corner to either end of the bend.
}

// A bend and the straight that follows it.
pub data Leg { bend: Bend, straight: F64 }

pub data Track { legs: List<Leg> }
pub data Pose { at: Vector, forward: Vector }

// A corner that's in line with its neighbours has no bend, whatever its radius.
pub fn Bend.is_straight(self) -> Bool { @turn.abs() < 1e-9 }

pub fn Bend.length(self) -> F64 { @radius * @turn.abs() }
pub fn Bend.start(self) -> Vector { @corner - Vector.toward(@heading) * @setback }
pub fn Bend.end(self) -> Vector { @corner + Vector.toward(@heading + @turn) * @setback }

pub fn Bend.centre(self) -> Vector {
  @start() + Vector.toward(@heading).turned_right() * @radius.copysign(@turn)
}

// The pose at some part of the way round, from 0 to 1.
pub fn Bend.pose(self, part: F64) -> Pose {
  forward = Vector.toward(@heading + @turn * part)
  Pose { at: @centre() - forward.turned_right() * @radius.copysign(@turn), forward }
}

pub fn Leg.length(self) -> F64 { @bend.length() + @straight }

// The pose at a distance from the start of the leg's bend.
pub fn Leg.pose(self, distance: F64) -> Pose {
  if distance < @bend.length() { return @bend.pose(distance / @bend.length()) }
  forward = Vector.toward(@bend.heading + @bend.turn)
  Pose { at: @bend.end() + forward * (distance - @bend.length()), forward }
}

// Where two bends would overlap, both are tightened until they just meet.
pub fn Track.new(waypoints: [Waypoint]) -> Track {
  claim result.legs.size == waypoints.size
  claim every i, waypoint in waypoints { identical(result.legs[i].bend.corner, waypoint.at) }

  count = waypoints.size
  sides = List.filled_by(count, i => waypoints[(i + 1) % count].at - waypoints[i].at)
  wanted =
    List.filled_by(count, i => bend_between(sides[(i + count - 1) % count], waypoints[i], sides[i]))
  shares = share_out(sides.map(side => side.length()), wanted.map(bend => bend.setback))
  bends = List.filled_by(count, i => wanted[i].scaled(shares[i]))

  Track {
    legs: List.filled_by(count, i => Leg {
      bend: bends[i],
      straight: max(sides[i].length() - bends[i].setback - bends[(i + 1) % count].setback, 0.0),
    }),
  }
}

// The waypoint's bend, or the widest that fits on the two sides.
fn bend_between(side_in: Vector, waypoint: Waypoint, side_out: Vector) -> Bend {
  heading = side_in.heading()
  turn = (side_out.heading() - heading + pi).floor_mod(tau) - pi
  setback = waypoint.radius * (turn.abs() / 2.0).tan()
  bend = Bend { corner: waypoint.at, radius: waypoint.radius, turn, heading, setback }
  bend.scaled(share(min(side_in.length(), side_out.length()), setback))
}

// How much of the setback that it wants each bend gets, from 0 to 1. All the bends widen together,
// in proportion, and each stops when one of its sides is full. So a bend whose neighbour stopped
// early goes on into the room that's left.
fn share_out(sides: [F64], wanted: [F64]) -> List<F64> {
  count = sides.size
  var stopped_at = List<F64?>.filled(count, none)

  // Each round stops at least one bend.
  for _ in 0..count {
    full_at = List.filled_by(count, side => {
      var room = sides[side], widening = 0.0
      for bend in [side, (side + 1) % count] {
        match stopped_at[bend] {
          some(part) => room -= wanted[bend] * part
          none => widening += wanted[bend]
        }
      }

      share(max(room, 0.0), widening)
    })

    first = full_at.min() else break
    if first == 1.0 { break }
    for bend in 0..count {
      is_full = min(full_at[(bend + count - 1) % count], full_at[bend]) == first
      if is_full and stopped_at[bend] is none { stopped_at[bend] = first }
    }
  }

  stopped_at.map(part => part else 1.0)
}

// How much of what's wanted there's room for, from 0 to 1.
fn share(room: F64, wanted: F64) -> F64 {
  if wanted <= room { 1.0 } else { room / wanted }
}

fn Bend.scaled(self, factor: F64) -> Bend {
  Bend { ..self, radius: @radius * factor, setback: @setback * factor }
}

pub fn Track.length(self) -> F64 { @legs.sum(leg => leg.length()) }

// Whether the corners are in clockwise order. It means nothing if the track crosses itself.
pub fn Track.is_clockwise(self) -> Bool { @legs.sum(leg => leg.bend.turn) > 0.0 }

// The pose at a distance from the start of the first bend, which may be negative or many laps.
pub fn Track.pose(self, distance: F64) -> Pose {
  length = @length()
  var left = if length > 0.0 { distance.floor_mod(length) } else { 0.0 }
  for leg in @legs {
    if left < leg.length() { return leg.pose(left) }
    left -= leg.length()
  }

  @legs[0].pose(0.0)
}

// The pose at 0, `step`, twice `step` and so on, for one lap.
pub fn Track.poses(self, step: F64) -> List<Pose> {
  var poses = List<Pose>(), along = 0.0
  for leg in @legs {
    while along < leg.length() {
      poses.push(leg.pose(along))
      along += step
    }

    along -= leg.length()
  }

  poses
}
