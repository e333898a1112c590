// The shelf of casts, as one tab shows it.
import ./board { Depths }
import ./cast { Cast }

pub const place_count = 6
pub type Place = Int where 0 <= it < place_count

pub fn name_of(place: Place) -> Text { "Cast {place + 1}" }

pub type Refusal = no_pin_out | already_taken(Place) | full

pub type Shelf { pub readonly casts: [Cast?; place_count] }

pub fn Shelf.new() -> Shelf { Shelf { casts: [none; place_count] } }

pub fn Shelf.place_of(self, cast: Cast) -> Place? { Place(try @casts.find_where(it => it == cast)) }

fn Shelf.first_empty(self) -> Place? { Place(try @casts.find_where(it => it is none)) }

// Puts a cast of these depths in the first empty place.
pub fn Shelf.add(edit self, depths: Depths) -> Place {
  cast = Cast.of(depths) else fail Refusal.no_pin_out
  if @place_of(cast) is some(twin) { fail Refusal.already_taken(twin) }
  place = @first_empty() else fail Refusal.full
  @casts[place] = cast
  place
}

pub fn Shelf.empty(edit self, place: Place) { @casts[place] = none }
