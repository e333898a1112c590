// The shelf of casts.
import ./board { Depths }
import ./cast { Cast }

pub const place_count = 6
pub type Place = Int where 0 <= it < place_count

pub fn name_of(place: Place) -> Text { "Cast {place + 1}" }

// A cast, and the place that it was given.
pub data Placed { cast: Cast, place: Place }

pub type Refusal = no_pin_out | already_taken(Place) | full

pub type Shelf { pub readonly casts: [Cast?; place_count] }

// Two tabs can give out one place, if neither has heard of the other's cast. Then the earlier in
// the list has it, and the later takes the first empty place, or waits out of sight for one.
pub fn Shelf.of(all: [Placed]) -> Shelf {
  // It shows only casts from the list, and leaves one out only if it has no room.
  claim every shown in result.casts {
    shown is none or any placed in all { shown == placed.cast }
  }

  claim every placed in all { result.casts.has(placed.cast) or not result.casts.has(none) }

  // A cast is in the place that it was given, unless an earlier one was given that too.
  claim every i, placed in all {
    result.casts[placed.place] == placed.cast or any j in 0..i { all[j].place == placed.place }
  }

  var shelf = Shelf { casts: [none; place_count] }
  for placed in all {
    if shelf.casts[placed.place] is none { shelf.casts[placed.place] = placed.cast }
  }

  for placed in all {
    if shelf.place_of(placed.cast) is none and shelf.first_empty() is some(place) {
      shelf.casts[place] = placed.cast
    }
  }

  shelf
}

pub fn Shelf.place_of(self, cast: Cast) -> Place? { Place(try @casts.find_where(it => it == cast)) }

fn Shelf.first_empty(self) -> Place? { Place(try @casts.find_where(it => it is none)) }

// Gives a cast of these depths the first empty place.
pub fn Shelf.admit(self, depths: Depths) -> Placed {
  spec is_flat = every depth in depths { depth == 0 }
  spec is_taken = any shown in @casts { shown?.depths == depths }
  claim (fails :no_pin_out) == is_flat
  claim (fails :already_taken(_)) == (not is_flat and is_taken)
  claim if fails :already_taken(twin) { @casts[twin]?.depths == depths }
  claim (fails :full) == (not is_flat and not is_taken and not @casts.has(none))
  claim if succeeds {
    result.cast.depths == depths and @casts[result.place] is none
  }

  claim if succeeds {
    every place in 0..result.place { @casts[place] is not none }
  }

  cast = Cast.of(depths) else fail Refusal.no_pin_out
  if @place_of(cast) is some(twin) { fail Refusal.already_taken(twin) }
  Placed { cast, place: @first_empty() else fail Refusal.full }
}
