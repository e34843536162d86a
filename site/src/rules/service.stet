// How a layout that has been accepted serves its diners.
import ./aisles { Access }
import ./belt { in_mm }
import ./chain { Chain }
import ./geometry { Point }
import ./marks { Marks, mark_step }
import ./numbering { Seat, are_numbered, is_timed, number_seats }
import ./plan { Plan }
import ./seating { Spot }
import ./spacing { Plating, Spread }
import ./timing
import ./track { Pose }

pub data TightestBend { corner: Size, radius: Int }

pub data Service {
  chain: Chain,
  tightest: TightestBend,
  pitch: Int,          // The fewest links apart that plates may ride.
  plates: List<Int>,   // The link that each rides on.
  spread: Spread?,     // It's none on a filled belt, whose plates go by the pitch.
  is_forward: Bool,    // Whether plates pass the corners in the order of their letters.
  exit: Size,          // The mark where fresh plates leave the kitchen.
  stools: List<Spot>,  // All that are set out, whether or not they can be reached.
  seats: List<Seat>,
  cut_off: List<Spot>,
  walkable: List<(Point, Point)>,
  lap_seconds: Int,
  laps: Int,
}

pub spec fn Service.spots(self) -> [Spot] { @seats.map(seat => seat.spot) }

// The chefs can load at `exit`, and can't at the next mark, unless they can at every one.
pub spec fn leaves_at(exit: Size, can_load: [Bool], is_forward: Bool) -> Bool {
  exit < can_load.size
    and can_load[exit]
    and (timing.is_exit(can_load, exit, is_forward)
      or (every mark in 0..can_load.size { not timing.is_exit(can_load, mark, is_forward) }))
}

pub fn Service.new(
  plan: Plan,
  chain: Chain,
  poses: [Pose],
  marks: Marks,
  can_load: [Bool],
  tightest: TightestBend,
) -> Service {
  require can_load.size == poses.size, tightest.radius >= plan.belt.least_radius()
  claim identical(result.chain, chain) and result.tightest == tightest
  claim result.pitch >= 1 and spacing.clears(plan.belt, result.pitch, tightest.radius)
  claim result.pitch == spacing.pitch_links(plan.belt, tightest.radius)
  claim result.plates == spacing.plate_links(plan.belt, chain.links, result.pitch)
  claim spacing.is_plate_count(result.plates.size, plan.belt, chain.links, result.pitch)
  claim if plan.belt.is_filled {
    result.spread is none
  } else {
    spacing.is_spread_of(result.spread, result.plates, chain.links)
  }

  claim result.laps == timing.laps_while_fresh(chain.length(), plan.belt)
  claim result.lap_seconds == timing.seconds_to_ride(chain.length(), plan.belt)
  claim result.is_forward == (chain.track.is_clockwise() == (plan.belt.direction == :clockwise))
  claim every seat in result.seats { is_timed(seat, can_load, result.is_forward, plan) }
  claim leaves_at(result.exit, can_load, result.is_forward)
  claim are_numbered(result.seats, result.exit, poses.size, result.is_forward)
  claim seating.stools_fit(result.stools, poses, marks.points, chain.track.is_clockwise(), plan)
  claim seating.fill_the_counter(
    result.stools,
    poses,
    marks.points,
    chain.track.is_clockwise(),
    plan,
  )
  claim aisles.are_sorted_out(result.spots(), result.cut_off, plan, marks.points, result.stools)

  is_clockwise = chain.track.is_clockwise()
  is_forward = is_clockwise == (plan.belt.direction == :clockwise)
  exit = exit_mark(can_load, is_forward)
  stools = seating.set_out_stools(poses, marks, is_clockwise, plan)
  Access { reached, cut_off, walkable } = Access(plan, marks.points, stools)
  seats = number_seats(reached, exit, can_load, is_forward, plan)
  proof aisles.order_is_ignored(
    reached,
    seats.map(seat => seat.spot),
    cut_off,
    plan,
    marks.points,
    stools,
  )

  Plating { pitch, plates, spread } = Plating(plan.belt, chain.links, tightest.radius)
  Service {
    chain,
    tightest,
    pitch,
    plates,
    spread,
    is_forward,
    exit,
    stools,
    seats,
    cut_off,
    walkable,
    lap_seconds: timing.seconds_to_ride(chain.length(), plan.belt),
    laps: timing.laps_while_fresh(chain.length(), plan.belt),
  }
}

// On a belt that never leaves the kitchen, any mark will do.
fn exit_mark(can_load: [Bool], is_forward: Bool) -> Size {
  timing.kitchen_exit(can_load, is_forward) else can_load.find(true) else panic("no pass counts")
}

pub fn Service.longest_wait(self) -> Int? {
  claim (result is none) == @seats.is_empty()
  claim if result is some(longest) {
    (any seat in @seats { seat.wait == longest })
      and (every seat in @seats { seat.wait <= longest })
  }

  @seats.map(seat => seat.wait).max()
}

pub fn Service.mean_wait(self) -> Int? {
  spec total = @seats.sum(seat => seat.wait)
  claim (result is none) == @seats.is_empty()
  claim if result is some(mean) and total >= 0 {
    2 * (mean * @seats.size - total).abs() <= @seats.size
  }

  if @seats.is_empty() { return none }
  (@seats.sum(seat => seat.wait) + @seats.size / 2) / @seats.size
}

// Where a plate is on the track once it has ridden this far from a mark. It may be negative.
pub fn Service.along(self, mark: Int, ridden: F64) -> F64 {
  F64(mark * mark_step) + if @is_forward { ridden } else { -ridden }
}

// Where each plate is once the first has ridden this far from the kitchen. The rest follow it.
pub fn Service.plate_poses(self, ridden: F64) -> List<Pose> {
  link = in_mm(@chain.link.units)
  @plates.map(on_link => @chain.track.pose(@along(@exit, ridden - F64(on_link) * link)))
}
