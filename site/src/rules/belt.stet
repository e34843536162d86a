// The conveyor that the owner is buying. Every length in the rules is in millimetres.
import json { Json }

// Chain comes in sizes such as 76.2 mm, so lengths of it are kept to a tenth of a millimetre.
pub type ChainLength = Decimal(1)

pub type LinkLength = ChainLength where 20.0 <= it <= 200.0
pub type PlateSize = Int where 100 <= it <= 300
pub type PlateGap = Int where 1 <= it <= 50
pub type Speed = Int where 10 <= it <= 300
pub type Minutes = Int where 1 <= it <= 240

pub type Direction is Json = clockwise | anticlockwise

// The guide rail on each side of the plates.
const rail_width = 10

// The inner rail can't be bent around less than this.
const least_inner_radius = 40

pub data Belt is Json {
  plate: PlateSize = 150,
  gap: PlateGap = 2,  // The least room to leave between two plates.
  link: LinkLength = 76.2,
  speed: Speed = 80,  // In millimetres a second.
  fresh_for: Minutes = 45,
  direction: Direction = :clockwise,
}

// How far apart the centres of two plates have to stay.
pub fn Belt.plate_room(self) -> Int { @plate + @gap }

pub fn Belt.half_width(self) -> Int { (@plate_room() + 1) / 2 + rail_width }
pub fn Belt.width(self) -> Int { 2 * @half_width() }

// On a tighter bend the belt's inner edge would fold over itself, or the chain would lock.
pub fn Belt.least_radius(self) -> Int {
  max(@half_width() + least_inner_radius, (@link.units + 9) / 10)
}

// The rules and their claims share these measures, so here they're held to the README's numbers.
pub proof fn measures_are_as_stated(belt: Belt) {
  claim belt.plate_room() == belt.plate + belt.gap

  // A plate, the gap and two 10 mm rails, rounded up so that it has a whole half.
  claim 0 <= belt.width() - (belt.plate + belt.gap + 20) <= 1
  claim belt.width() == 2 * belt.half_width()

  // A radius is enough if it's a link's length, and leaves the inner rail 40 mm.
  claim every radius: Int {
    (radius >= belt.least_radius())
      == (radius * 10 >= belt.link.units and radius - belt.half_width() >= 40)
  }
}
