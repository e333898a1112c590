// The things in the drawer.
import ./board { Depth }
import ./feet
import ./mould { Mould }
import ./people
import ./shells

// `span` is a thing's natural width in pitches, and `lift` is how far it rides up as it's dragged.
pub table Thing | label: Str    | span: F64 | lift: Depth {
  hoof          | "Hoof"        | 30.0      | 50
  horseshoe     | "Horseshoe"   | 34.0      | 50
  deer          | "Deer"        | 30.0      | 50
  paw           | "Paw"         | 32.0      | 50
  scallop       | "Scallop"     | 44.0      | 50
  ammonite      | "Ammonite"    | 52.0      | 50
  starfish      | "Starfish"    | 42.0      | 50
  palm          | "Hand"        | 58.0      | 45
  face          | "Face"        | 60.0      | 40
  fingertip     | "Fingertip"   | 12.0      | 0
  rolling_pin   | "Rolling pin" | 60.0      | 0
}

pub fn Thing.mould(self) -> Mould {
  Mould.sampled(@span, place => match self {
    :hoof => feet.hoof(place)
    :horseshoe => feet.horseshoe(place)
    :deer => feet.deer_hoof(place)
    :paw => feet.paw(place)
    :scallop => shells.scallop(place)
    :ammonite => shells.ammonite(place)
    :starfish => shells.starfish(place)
    :palm => people.palm(place)
    :face => people.face(place)
    :fingertip => people.fingertip(place)
    :rolling_pin => people.rolling_pin(place)
  })
}
