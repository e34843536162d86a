// Where the chefs can load the belt. A pass is an unbroken stretch of the centre line in the
// kitchen, and only a long one counts.
import ./geometry { Point }
import ./marks { mark_step }
import ./plan { Kitchen }
import ./track { Pose }
import ./vector { Vector }

pub const least_pass = 450

// From the first mark of the least pass to its last.
const pass_steps = least_pass / mark_step

// The kitchen's edge is part of it, and a belt that runs along it is this far off by rounding.
const hair = 1e-6

// This goes by where a mark is before it's rounded. Half a millimetre could add metres to a pass
// that runs along the kitchen's edge.
pub fn is_inside(kitchen: Kitchen, at: Vector) -> Bool {
  box = kitchen.box()
  F64(box.left) - hair <= at.x <= F64(box.right) + hair
    and F64(box.top) - hair <= at.y <= F64(box.bottom) + hair
}

// For each mark, whether the chefs can load there. A pass that counts also has the mark just beyond
// either end, if that rounds into the kitchen, since distances go by the rounded marks.
pub fn loading_marks(poses: [Pose], points: [Point], kitchen: Kitchen) -> List<Bool> {
  require points.size == poses.size
  proved require every i, pose in poses { points[i] == pose.at.rounded() }
  claim result.size == points.size
  claim every mark, can_load in result { not can_load or kitchen.box().has(points[mark]) }

  (counts, box, last) = (long_passes(poses, kitchen), kitchen.box(), poses.size - 1)

  // A mark that's in a pass is still in the kitchen once it's rounded.
  prove every mark in 0..poses.size { not counts[mark] or box.has(points[mark]) } by {
    if counts[mark] {
      prove is_inside(kitchen, poses[mark].at)
      rounds_between(box.left, poses[mark].at.x, box.right)
      rounds_between(box.top, poses[mark].at.y, box.bottom)
    }
  }

  List.filled_by(poses.size, mark => {
    (before, after) =
      (if mark == 0 { last } else { mark - 1 }, if mark == last { 0 } else { mark + 1 })
    counts[mark] or (box.has(points[mark]) and (counts[before] or counts[after]))
  })
}

proof fn rounds_between(least: Int, length: F64, most: Int) {
  require 0 <= least <= most <= 40_000, F64(least) - hair <= length <= F64(most) + hair
  claim least <= vector.whole(length) <= most
}

// For each mark, whether it's in a pass that counts.
pub fn long_passes(poses: [Pose], kitchen: Kitchen) -> List<Bool> {
  claim result.size == poses.size
  claim every mark, counts in result {
    counts
      == (poses.size > 45
        and (any before in 0..=45 {
          every step in 0..=45 {
            is_inside(kitchen, poses[(mark - before + step).floor_mod(poses.size)].at)
          }
        }))
  }

  inside = poses.map(pose => is_inside(kitchen, pose.at))
  List.filled_by(inside.size, mark => is_in_long_pass(inside, mark))
}

fn is_in_long_pass(inside: [Bool], mark: Size) -> Bool {
  require mark < inside.size
  claim result
    == (inside.size > pass_steps
      and (any before in 0..=pass_steps {
        every step in 0..=pass_steps { inside[(mark - before + step).floor_mod(inside.size)] }
      }))

  if inside.size <= pass_steps or not inside[mark] { return false }
  for before in 0..=pass_steps {
    if stays_inside(inside, mark - before) { return true }
  }

  false
}

fn stays_inside(inside: [Bool], first: Int) -> Bool {
  require inside.size > 0
  claim result == (every step in 0..=pass_steps { inside[(first + step).floor_mod(inside.size)] })

  for step in 0..=pass_steps {
    invariant every passed in 0..step { inside[(first + passed).floor_mod(inside.size)] }

    if not inside[(first + step).floor_mod(inside.size)] { return false }
  }

  true
}
