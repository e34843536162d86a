// The conveyor that the owner is buying. Every length in the rules is in millimetres.
import json { Json }

// Chain comes in sizes such as 31.75 mm, so lengths of it are kept to a hundredth of a millimetre.
pub type ChainLength = Decimal(2)
pub const units_per_mm = 100

pub fn in_mm(hundredths: Int) -> F64 { F64(hundredths) / F64(units_per_mm) }

pub type LinkLength = ChainLength where 20.0 <= it <= 200.0
pub type PlateSize = Int where 100 <= it <= 300
pub type PlateGap = Int where 1 <= it <= 50
pub type Speed = Int where 10 <= it <= 300
pub type Minutes = Int where 1 <= it <= 240
pub type PlateCount = Int where 1 <= it <= 2000

pub type Direction is Json = clockwise | anticlockwise

// The guide rail on each side of the plates.
const rail_width = 10

// The inner rail can't be bent around less than this.
const least_inner_radius = 40

pub data Belt {
  plate: PlateSize = 150,
  gap: PlateGap = 2,  // The least room to leave between two plates.
  link: LinkLength = 76.2,
  speed: Speed = 80,  // In millimetres a second.
  fresh_for: Minutes = 45,
  direction: Direction = :clockwise,
  is_filled: Bool = true,
  plates_wanted: PlateCount = 60,  // This counts only while the belt isn't filled.
}

pub Belt is Json {
  version = 2
  fn upgrade(take old: BeltV1) -> Belt {
    BeltV1 { plate, gap, link, speed, fresh_for, direction } = take old
    Belt { plate, gap, link: ChainLength.units(link.units * 10), speed, fresh_for, direction }
  }
}

// A belt as it's saved in plans whose link is to a tenth of a millimetre.
data BeltV1 {
  plate: PlateSize = 150,
  gap: PlateGap = 2,
  link: LinkLengthV1 = 76.2,
  speed: Speed = 80,
  fresh_for: Minutes = 45,
  direction: Direction = :clockwise,
}

pub BeltV1 is Json

type ChainLengthV1 = Decimal(1)
type LinkLengthV1 = ChainLengthV1 where 20.0 <= it <= 200.0

// How far apart the centres of two plates have to stay.
pub fn Belt.plate_room(self) -> Int { @plate + @gap }

pub fn Belt.half_width(self) -> Int { (@plate_room() + 1) / 2 + rail_width }
pub fn Belt.width(self) -> Int { 2 * @half_width() }
pub fn Belt.width_between_rails(self) -> Int { @width() - 2 * rail_width }

// On a tighter bend the belt's inner edge would fold over itself, or the chain would lock.
pub fn Belt.least_radius(self) -> Int {
  max(@half_width() + least_inner_radius, @link.units.ceil_div(units_per_mm))
}

// The rules and their claims share these measures, so here they're held to the README's numbers.
pub proof fn measures_are_as_stated(belt: Belt) {
  claim belt.plate_room() == belt.plate + belt.gap

  // A plate, the gap and two 10 mm rails, rounded up so that it has a whole half.
  claim 0 <= belt.width() - (belt.plate + belt.gap + 20) <= 1
  claim belt.width() == 2 * belt.half_width()

  // A radius is enough if it's a link's length, and leaves the inner rail 40 mm.
  claim every radius: Int {
    (radius >= belt.least_radius())
      == (radius * 100 >= belt.link.units and radius - belt.half_width() >= 40)
  }
}
