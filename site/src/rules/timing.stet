// How long a plate takes to reach a seat, and how long it may stay on the belt.
import ./belt { Belt, units_per_mm }

// The mark that a plate was at, `steps` marks before it reached this one.
pub fn upstream(mark: Int, steps: Int, count: Int, is_forward: Bool) -> Int {
  require 0 <= mark < count, 0 <= steps < count
  claim 0 <= result < count
  claim (result + (if is_forward { steps } else { count - steps })) % count == mark

  at = if is_forward { mark - steps } else { mark + steps }
  if at < 0 { at + count } else if at >= count { at - count } else { at }
}

// How many marks a plate has passed since the chefs could last load it. A belt may go through the
// kitchen more than once in a lap, and they can load it at each pass that counts.
pub fn steps_from_kitchen(can_load: [Bool], mark: Size, is_forward: Bool) -> Size? {
  require mark < can_load.size
  spec count = can_load.size
  claim if result is some(steps) {
    steps < count and can_load[upstream(mark, steps, count, is_forward)]
  }

  claim every fewer in 0..(result else count) {
    not can_load[upstream(mark, fewer, count, is_forward)]
  }

  for steps in 0..can_load.size {
    if can_load[upstream(mark, steps, can_load.size, is_forward)] { return steps }
  }

  none
}

pub spec fn is_exit(can_load: [Bool], mark: Int, is_forward: Bool) -> Bool {
  require 0 <= mark < can_load.size

  last = can_load.size - 1
  next = if is_forward {
    if mark == last { 0 } else { mark + 1 }
  } else if mark == 0 {
    last
  } else {
    mark - 1
  }

  can_load[mark] and not can_load[next]
}

// The last mark of a pass where the chefs can load. It's none if the belt never leaves the kitchen.
pub fn kitchen_exit(can_load: [Bool], is_forward: Bool) -> Size? {
  spec count = can_load.size
  claim if result is some(exit) { exit < count and is_exit(can_load, exit, is_forward) }
  claim if result is none {
    every mark in 0..count { not is_exit(can_load, mark, is_forward) }
  }

  for mark, is_inside in can_load {
    next = (mark + if is_forward { 1 } else { can_load.size - 1 }) % can_load.size
    if is_inside and not can_load[next] { return mark }
  }

  none
}

// To the nearest second. The distance is in hundredths of a millimetre.
pub fn seconds_to_ride(distance: Int, belt: Belt) -> Int {
  require distance >= 0
  claim 2 * (result * belt.speed * 100 - distance).abs() <= belt.speed * 100

  speed = belt.speed * units_per_mm
  (distance + speed / 2) / speed
}

// A plate is taken off as it passes through the kitchen, so only whole laps count. The lap's length
// is in hundredths of a millimetre.
pub fn laps_while_fresh(lap: Int, belt: Belt) -> Int {
  require lap > 0
  spec fresh_distance = belt.fresh_for * 60 * belt.speed * 100

  // No plate is stale when it comes off, and none comes off while it could do another lap.
  claim result >= 0 and result * lap <= fresh_distance < (result + 1) * lap

  belt.fresh_for * 60 * belt.speed * units_per_mm / lap
}

pub data Progress { lap: Int, age: Int }

// Follows one place on the belt, whose plate is swapped for a fresh one at the end of its last lap.
// If there's no fresh lap at all, it's swapped at the first chance.
pub fn progress(seconds: Int, lap: Int, belt: Belt) -> Progress {
  require seconds >= 0, lap > 0
  spec laps = laps_while_fresh(lap, belt)

  // The marked plate is never shown stale, or on a lap beyond its last.
  claim if laps > 0 {
    0 <= result.age < belt.fresh_for * 60 and 1 <= result.lap <= laps
  }

  // Until it's first swapped, it's as old as the time that has passed.
  claim if seconds * belt.speed * 100 < laps * lap { result.age == seconds }

  ridden = seconds * belt.speed * units_per_mm % (max(laps_while_fresh(lap, belt), 1) * lap)
  Progress { lap: ridden / lap + 1, age: ridden / (belt.speed * units_per_mm) }
}

test "a wait runs from the latest pass through the kitchen" {
  can_load = [true, true, false, false, false, true, false, false]
  expect [2, 4, 6, 7].map(mark => steps_from_kitchen(can_load, mark, true) else -1) == [1, 3, 1, 2]
  expect [2, 4, 6, 7].map(mark => steps_from_kitchen(can_load, mark, false) else -1) == [3, 1, 2, 1]
  expect kitchen_exit(can_load, true) == some(1) and kitchen_exit(can_load, false) == some(0)
}

test "a lap that ends just as the plate's time is up still counts" {
  // At 80 mm/s, 48 m takes ten minutes.
  expect laps_while_fresh(4_800_000, Belt { speed: 80, fresh_for: 30 }) == 3
  expect laps_while_fresh(4_800_001, Belt { speed: 80, fresh_for: 30 }) == 2
  expect laps_while_fresh(4_800_000, Belt { speed: 80, fresh_for: 9 }) == 0
}

test "a plate is replaced after its last lap" {
  // Laps of 100 m take 1,000 seconds, so two fit in 45 minutes.
  belt = Belt { speed: 100, fresh_for: 45 }
  expect progress(999, 10_000_000, belt) == Progress { lap: 1, age: 999 }
  expect progress(1999, 10_000_000, belt) == Progress { lap: 2, age: 1999 }
  expect progress(2005, 10_000_000, belt) == Progress { lap: 1, age: 5 }
}
