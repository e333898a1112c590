// The things in the drawer.
import ./board { Depth }
import ./feet
import ./mould { Mould }

// `span` is a thing's natural width in pitches, and `lift` is how far it rides up as it's dragged.
pub table Thing | label: Str  | span: F64 | lift: Depth {
  hoof          | "Hoof"      | 30.0      | 50
  horseshoe     | "Horseshoe" | 34.0      | 50
  deer          | "Deer"      | 28.0      | 50
  paw           | "Paw"       | 30.0      | 50
}

pub fn Thing.mould(self) -> Mould {
  Mould.cast(@span, place => match self {
    :hoof => feet.hoof(place)
    :horseshoe => feet.horseshoe(place)
    :deer => feet.deer_hoof(place)
    :paw => feet.paw(place)
  })
}
