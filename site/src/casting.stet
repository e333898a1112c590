// The casts that the player has taken.
import widgets/toasts
import ./play
import ./shelf { Refusal, Shelf, name_of }

pub var shelf = Shelf()

pub fn take_cast() {
  place = @shelf.add(play.toy.board.depths()) catch refusal {
    toasts.show(reason_for(refusal))
    return
  }

  toasts.show("{name_of(place)} is on the shelf.", kind: :success, duration: 2s)
}

table reason_for(refusal: Refusal) -> Text {
  :no_pin_out           => "No pin is out, so there's nothing to cast."
  :already_taken(place) => "{name_of(place)} already has exactly this relief."
  :full                 => "The shelf is full. Throw a cast away first."
}
