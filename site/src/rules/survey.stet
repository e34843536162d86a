// Puts the rules together, to accept or reject a plan.
import ./aisles
import ./chain { Chain, closings, drawn_track }
import ./faults {
  Fault, bad_corners, bend_radii, blocked_doors, can_bend, collisions, has_corners_apart,
  has_doors_clear, is_bad_corner, is_blocked_door, is_clear, is_collision, is_kitchen_fault,
  kitchen_fault, whole_radius,
}
import ./geometry { Point }
import ./marks { Marks, mark_step }
import ./numbering
import ./passes
import ./plan { Plan }
import ./seating
import ./service { Service, TightestBend, leaves_at }
import ./spacing
import ./timing
import ./track { Pose, Track }

pub type Outcome =
  | accepted(Service)
  | rejected(Chain?)  // It has a chain unless no slide closes the loop.

pub type Survey {
  pub readonly plan: Plan,
  pub readonly outcome: Outcome,
  pub readonly track: Track,  // The chain's, or else the loop as it was drawn.
  pub readonly radii: List<Int?>,
  pub readonly marks: Marks,

  // Whether each mark is in a pass that counts, or is just beyond one and rounds into the kitchen.
  pub readonly can_load: List<Bool>,
  pub readonly faults: List<Fault>,
}
  // What's judged is the belt that would be built: the owner's loop once its take-up has slid.
  claim is_closing(@chain(), @plan)
  claim if @chain() is some(chain) { identical(@track, chain.track) }
  claim if @chain() is none { identical(@track, drawn_track(@plan.route)) }
  claim are_marks_of(@marks.points, @track.poses(F64(mark_step)))
  claim are_radii_of(@radii, @track)
  claim @can_load
    == passes.loading_marks(@track.poses(F64(mark_step)), @marks.points, @plan.room.kitchen)
  // A layout is accepted just when it keeps every rule, and otherwise the owner is told why.
  claim @is_accepted() == @faults.is_empty()
  claim @faults.is_empty()
    == (@chain() is not none
      and has_corners_apart(@plan.route)
      and can_bend(@radii, @plan.belt)
      and is_clear(@marks.points, @plan.room, @plan.belt)
      and has_doors_clear(@marks.points, @plan)
      and @can_load.has(true))
  // Every fault that's listed is real, and names the right pillar, corner or door.
  claim every fault in @faults {
    (fault is :cannot_close and @chain() is none)
      or is_kitchen_fault(fault, @can_load, @marks.points, @plan.room.kitchen)
      or is_bad_corner(fault, @plan.route, @radii, @plan.belt)
      or is_collision(fault, @marks.points, @plan.room, @plan.belt)
      or is_blocked_door(fault, @marks.points, @plan)
  }
  // The chain is made of the links that the owner entered.
  claim if @chain() is some(chain) { chain.link == @plan.belt.link }
  // Plates clear each other on every bend, and not just on the one that was picked as tightest.
  claim if @outcome is :accepted(service) {
    every bend in @radii {
      if bend is some(radius) { spacing.clears(@plan.belt, service.pitch, radius) }
    }
  }
  // One link fewer wouldn't do on some bend, and the plates are set out at least that far apart.
  claim if @outcome is :accepted(service) {
    service.tightest.corner < @radii.size
      and @radii[service.tightest.corner] == some(service.tightest.radius)
      and service.tightest.radius >= @plan.belt.least_radius()
      and service.pitch == spacing.pitch_links(@plan.belt, service.tightest.radius)
      and service.plates == spacing.plate_links(@plan.belt, service.chain.links, service.pitch)
      and spacing.is_plate_count(
        service.plates.size, @plan.belt, service.chain.links, service.pitch,
      )
  }
  // Unless the belt is filled, the distances that are shown are those between these plates.
  claim if @outcome is :accepted(service) {
    if @plan.belt.is_filled {
      service.spread is none
    } else {
      spacing.is_spread_of(service.spread, service.plates, service.chain.links)
    }
  }
  // Laps are those of this chain, at the owner's speed.
  claim if @outcome is :accepted(service) {
    service.laps == timing.laps_while_fresh(service.chain.length(), @plan.belt)
      and service.lap_seconds == timing.seconds_to_ride(service.chain.length(), @plan.belt)
  }
  // The stools fit and none is left out.
  claim if @outcome is :accepted(service) {
    poses = @track.poses(F64(mark_step))
    seating.stools_fit(service.stools, poses, @marks.points, @track.is_clockwise(), @plan)
      and seating.fill_the_counter(
        service.stools,
        poses,
        @marks.points,
        @track.is_clockwise(),
        @plan,
      )
  }
  // The seats are the stools that can be reached, with a diner on every one.
  claim if @outcome is :accepted(service) {
    aisles.are_sorted_out(service.spots(), service.cut_off, @plan, @marks.points, service.stools)
  }
  // Each waits for its own distance from the kitchen, the way that the owner runs the belt.
  claim if @outcome is :accepted(service) {
    service.is_forward == (@track.is_clockwise() == (@plan.belt.direction == :clockwise))
      and (every seat in service.seats {
        numbering.is_timed(seat, @can_load, service.is_forward, @plan)
      })
      and leaves_at(service.exit, @can_load, service.is_forward)
      and numbering.are_numbered(
        service.seats, service.exit, @marks.points.size, service.is_forward,
      )
  }

pub fn Survey.is_accepted(self) -> Bool { @outcome is :accepted(_) }

pub fn Survey.service(self) -> read Service? {
  if @outcome is :accepted(service) { service } else { none }
}

// The chain that the layout was judged on, whether or not it was accepted.
pub fn Survey.chain(self) -> read Chain? {
  match @outcome {
    :accepted(service) => service.chain
    :rejected(some(chain)) => chain
    :rejected(none) => none
  }
}

// It's the chain for one of the take-up's two slides, or none if it has neither.
spec fn is_closing(chain: Chain?, plan: Plan) -> Bool {
  chains = closings(plan.route, plan.belt.link)
  identical(chain, chains.first()) or (chains.size > 1 and identical(chain, chains.get(1)))
}

spec fn are_marks_of(points: [Point], poses: [Pose]) -> Bool {
  points.size == poses.size and (every i, pose in poses { points[i] == pose.at.rounded() })
}

spec fn are_radii_of(radii: [Int?], track: Track) -> Bool {
  radii.size == track.legs.size
    and (every i, leg in track.legs { radii[i] == whole_radius(leg.bend) })
}

// Takes the shorter slide, unless only the longer is accepted.
pub fn Survey.new(plan: Plan) -> Survey {
  claim result.plan == plan

  chains = closings(plan.route, plan.belt.link)
  shorter = judge(plan, chains.first())
  if shorter.faults.is_empty() or chains.size < 2 { return shorter }
  longer = judge(plan, chains[1])
  if longer.faults.is_empty() { longer } else { shorter }
}

// `other` stands for the same plan, judged at either of its slides.
pub proof fn no_good_slide_is_passed_over(other: Survey) {
  claim if Survey(other.plan) returns taken {
    taken.faults.is_empty() or not other.faults.is_empty()
  }

  // A longer slide is taken only to turn a rejection into an acceptance.
  claim if Survey(other.plan) returns taken {
    if taken.chain() is some(chain)
        and other.chain() is some(rival)
        and rival.slide.abs() < chain.slide.abs() {
      taken.faults.is_empty() and not other.faults.is_empty()
    }
  }

  if judge(other.plan, other.chain()) returns again { same_verdict(again, other) }
}

proof fn same_verdict(one: Survey, other: Survey) {
  require one.plan == other.plan, identical(one.chain(), other.chain())
  claim one.faults.is_empty() == other.faults.is_empty()

  prove identical(one.marks.points, other.marks.points) and identical(one.radii, other.radii)
}

fn judge(take plan: Plan, take chain: Chain?) -> Survey {
  proved require is_closing(chain, plan)
  claim result.plan == old plan and identical(result.chain(), old chain)

  track = chain?.track else drawn_track(plan.route)
  poses = track.poses(F64(mark_step))
  marks = Marks(poses.map(pose => pose.at.rounded()))
  radii = bend_radii(track)
  can_load = passes.loading_marks(poses, marks.points, plan.room.kitchen)

  var faults = collisions(marks, plan.room, plan.belt)
  if kitchen_fault(can_load, marks.points, plan.room.kitchen) is some(fault) { faults.push(fault) }
  faults += bad_corners(plan.route, radii, plan.belt)
  faults += blocked_doors(marks, plan)
  if chain is none { faults.push(:cannot_close) }

  outcome: Outcome = match chain {
    some(closed) if faults.is_empty() => {
      service = Service(plan, closed, poses, marks, can_load, tightest_bend(radii))
      prove every bend in radii {
        if bend is some(radius) { spacing.clears(plan.belt, service.pitch, radius) }
      } by {
        if bend is some(radius) {
          spacing.clears_wider(plan.belt, service.pitch, service.tightest.radius, radius)
        }
      }

      :accepted(service)
    }
    else => :rejected(chain)
  }

  Survey { plan, outcome, track, radii, marks, can_load, faults }
}

fn tightest_bend(radii: [Int?]) -> TightestBend {
  claim result.corner < radii.size and radii[result.corner] == some(result.radius)
  claim every bend in radii {
    if bend is some(radius) { result.radius <= radius }
  }

  var tightest: TightestBend? = none
  for corner, bend in radii {
    invariant every passed in radii[..corner] {
      if passed is some(radius) { tightest is some(least) and least.radius <= radius }
    }

    radius = bend else continue
    if tightest is none or (tightest is some(least) and radius < least.radius) {
      tightest = TightestBend { corner, radius }
    }
  }

  tightest else panic("a loop has no bends")
}
