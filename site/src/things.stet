// The things in the drawer.
import ./feet
import ./mould { Mould }

// `span` is a thing's natural width in pitches.
pub table Thing | label: Str  | span: F64 {
  hoof          | "Hoof"      | 30.0
  horseshoe     | "Horseshoe" | 34.0
  deer          | "Deer"      | 28.0
  paw           | "Paw"       | 30.0
}

pub fn Thing.mould(self) -> Mould {
  Mould.cast(@span, place => match self {
    :hoof => feet.hoof(place)
    :horseshoe => feet.horseshoe(place)
    :deer => feet.deer_hoof(place)
    :paw => feet.paw(place)
  })
}
