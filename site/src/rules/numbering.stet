// Gives each seat its number, and its wait from the kitchen.
import ./belt { units_per_mm }
import ./marks { mark_step }
import ./plan { Plan }
import ./seating { Spot }
import ./timing

pub data Seat {
  key number: Int,  // From 1, in the order that a plate passes them.
  spot: Spot,
  distance: Int,  // Along the belt from the kitchen.
  wait: Int,      // In seconds.
}

// Seats are numbered from 1, in the order that a plate passes them once it leaves the kitchen.
pub spec fn are_numbered(seats: [Seat], exit: Int, count: Int, is_forward: Bool) -> Bool {
  (every i, seat in seats { seat.number == i + 1 })
    and (every i in 1..seats.size {
      (earlier, later) = (seats[i - 1].spot.mark - exit, seats[i].spot.mark - exit)
      count > 0
        and if is_forward {
          earlier.floor_mod(count) <= later.floor_mod(count)
        } else {
          (-earlier).floor_mod(count) <= (-later).floor_mod(count)
        }
    })
}

// A seat's distance runs back along the belt to the nearest mark where the chefs can load, and its
// wait is the time that the belt takes to cover that, to the nearest second.
pub spec fn is_timed(seat: Seat, can_load: [Bool], is_forward: Bool, plan: Plan) -> Bool {
  (mark, count, steps) = (seat.spot.mark, can_load.size, seat.distance / mark_step)
  mark < count
    and 0 <= steps < count
    and seat.distance == steps * mark_step
    and can_load[timing.upstream(mark, steps, count, is_forward)]
    and (every fewer in 0..steps {
      not can_load[timing.upstream(mark, fewer, count, is_forward)]
    })
    and 2 * (seat.wait * plan.belt.speed - seat.distance).abs() <= plan.belt.speed
}

// Each of these spots becomes a seat, just once.
pub fn number_seats(
  spots: [Spot],
  exit: Size,
  can_load: [Bool],
  is_forward: Bool,
  plan: Plan,
) -> List<Seat> {
  claim is_permutation(result.map(seat => seat.spot), spots)
  claim are_numbered(result, exit, can_load.size, is_forward)
  claim every seat in result { is_timed(seat, can_load, is_forward, plan) }

  in_order = spots.sorted_by(
    spot => (if is_forward { spot.mark - exit } else { exit - spot.mark }).floor_mod(can_load.size)
  )

  seats =
    List.filled_by(in_order.size, i => timed_seat(i + 1, in_order[i], can_load, is_forward, plan))
  prove seats.map(seat => seat.spot) == in_order
  seats
}

fn timed_seat(number: Int, spot: Spot, can_load: [Bool], is_forward: Bool, plan: Plan) -> Seat {
  steps = timing.steps_from_kitchen(can_load, spot.mark, is_forward) else panic("no pass counts")
  distance = steps * mark_step
  Seat { number, spot, distance, wait: timing.seconds_to_ride(distance * units_per_mm, plan.belt) }
}
