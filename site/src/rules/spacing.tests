import ./belt { ChainLength, PlateCount }

type Extra = Int where 0 <= it <= 3000

test "a tighter bend needs another link between plates" {
  // Two links of 80 mm are a chord of 155.0 mm on a radius of 184.4 mm.
  belt = Belt { plate: 150, gap: 5, link: 80.0 }
  expect pitch_links(belt, 400) == 2
  expect pitch_links(belt, 185) == 2
  expect pitch_links(belt, 184) == 3
  expect radius_for(belt, 2, 3000) == some(185)
  expect radius_for(belt, 1, 3000) is none
}

test "a pitch that would only just do on a straight never does on a bend" {
  expect pitch_links(Belt { plate: 150, gap: 10, link: 80.0 }, 3000) == 3
}

test "the pitch keeps the gap by the exact chord, and is the least that does" (
  belt: Belt,
  extra: Extra,
) {
  radius = belt.least_radius() + extra
  links = pitch_links(belt, radius)
  expect gap_on_bend(belt, links, radius) >= F64(belt.gap)

  // The rule errs on the safe side, by 2.5 mm for the largest plate on the tightest bend.
  expect gap_on_bend(belt, links - 1, radius) < F64(belt.gap) + 2.5
}

test "every link length has a pitch on its tightest bend" {
  for hundredths in 2000..=20_000 {
    for (plate, gap) in [(100, 1), (150, 2), (220, 25), (300, 50)] {
      belt = Belt { plate, gap, link: ChainLength.units(hundredths) }
      radius = belt.least_radius()
      expect gap_on_bend(belt, pitch_links(belt, radius), radius) >= F64(gap)
    }
  }
}

expect plate_links(Belt {}, 11, 3) == [0, 3, 6]
expect plate_links(Belt {}, 12, 3) == [0, 3, 6, 9]

fn wanting(plates: PlateCount) -> Belt { Belt { is_filled: false, plates_wanted: plates } }

test "the plates that are asked for are spread evenly, on whole links" {
  expect plate_links(wanting(60), 214, 2)[..6] == [0, 3, 7, 10, 14, 17]
  expect plate_links(wanting(4), 214, 2) == [0, 53, 107, 160]
  expect plate_links(wanting(1), 214, 2) == [0]
}

test "no more are put out than a full belt holds, and those are spread evenly too" {
  expect plate_links(wanting(each(3, 4, 11, 12, 2000)), 11, 3) == [0, 3, 7]
}

test "the distance from the last plate round to the first counts like any other" {
  expect spread([0, 3, 6], 11) == some(Spread { shortest: 3, longest: 5 })
  expect spread([0, 4, 8], 11) == some(Spread { shortest: 3, longest: 4 })
  expect spread([0], 214) == some(Spread { shortest: 214, longest: 214 })
}
