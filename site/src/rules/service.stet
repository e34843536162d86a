// How a layout that has been accepted serves its diners.
import ./chain { Chain }
import ./marks { Marks, mark_step }
import ./plan { Plan }
import ./seating { Spot }
import ./spacing
import ./timing
import ./track { Pose }

pub data Seat {
  key number: Int,  // From 1, in the order that a plate passes them.
  spot: Spot,
  distance: Int,  // Along the belt from the kitchen.
  wait: Int,      // In seconds.
}

pub data TightestBend { corner: Size, radius: Int }

pub data Service {
  tightest: TightestBend,
  pitch: Int,         // In links.
  plates: List<Int>,  // The link that each rides on.
  is_forward: Bool,   // Whether plates pass the corners in the order of their letters.
  exit: Size,         // The mark where plates leave the kitchen.
  seats: List<Seat>,
  lap_seconds: Int,
  laps: Int,
}

pub fn Service.new(
  plan: Plan,
  chain: Chain,
  poses: [Pose],
  marks: Marks,
  tightest: TightestBend,
) -> Service {
  require tightest.radius >= plan.belt.least_radius()
  claim result.tightest == tightest
  claim result.pitch >= 1 and spacing.clears(plan.belt, result.pitch, tightest.radius)
  claim result.pitch == spacing.pitch_links(plan.belt, tightest.radius)
  claim result.plates == spacing.plate_links(chain.links, result.pitch)
  claim result.laps == timing.laps_while_fresh(chain.length(), plan.belt)
  claim every seat in result.seats { seating.is_free(seat.spot, marks.points, plan) }
  claim every seat in result.seats {
    every other in result.seats {
      seat.spot == other.spot or seating.have_elbow_room(seat.spot, other.spot, plan)
    }
  }

  is_clockwise = chain.track.is_clockwise()
  is_forward = is_clockwise == (plan.belt.direction == :clockwise)
  in_kitchen = marks.points.map(point => plan.room.kitchen.box().has(point))
  exit = timing.kitchen_exit(in_kitchen, is_forward) else 0

  // Seats are always set out in the corners' order, so that reversing the belt doesn't move them.
  start = in_kitchen.find(true) else panic("the belt misses the kitchen")
  var spots = seating.choose_seats(seating.spots(poses, start, is_clockwise, plan), marks, plan)
  spots.sort_by(
    spot => (if is_forward { spot.mark - exit } else { exit - spot.mark }).floor_mod(poses.size)
  )

  pitch = spacing.pitch_links(plan.belt, tightest.radius)
  Service {
    tightest,
    pitch,
    plates: spacing.plate_links(chain.links, pitch),
    is_forward,
    exit,
    seats: List.filled_by(spots.size, i => seat(i + 1, spots[i], in_kitchen, is_forward, plan)),
    lap_seconds: timing.seconds_to_ride(chain.length(), plan.belt),
    laps: timing.laps_while_fresh(chain.length(), plan.belt),
  }
}

fn seat(number: Int, spot: Spot, in_kitchen: [Bool], is_forward: Bool, plan: Plan) -> Seat {
  steps = timing.steps_from_kitchen(in_kitchen, spot.mark, is_forward)
    else panic("the belt misses the kitchen")
  distance = steps * mark_step
  Seat { number, spot, distance, wait: timing.seconds_to_ride(distance * 10, plan.belt) }
}

pub fn Service.longest_wait(self) -> Int? { @seats.map(seat => seat.wait).max() }

pub fn Service.mean_wait(self) -> Int? {
  if @seats.is_empty() { return none }
  (@seats.sum(seat => seat.wait) + @seats.size / 2) / @seats.size
}

// Where a plate is on the track once it has ridden this far from a mark. It may be negative.
pub fn Service.along(self, mark: Int, ridden: F64) -> F64 {
  F64(mark * mark_step) + if @is_forward { ridden } else { -ridden }
}

// Where each plate is once the first has ridden this far from the kitchen. The rest follow it.
pub fn Service.plate_poses(self, chain: Chain, ridden: F64) -> List<Pose> {
  link = F64(chain.link.units) / 10.0
  @plates.map(on_link => chain.track.pose(@along(@exit, ridden - F64(on_link) * link)))
}
