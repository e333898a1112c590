// The casts that the player has taken.
import widgets/dialog
import widgets/toasts
import ./cast { Cast }
import ./choice
import ./play
import ./shelf { Refusal, Shelf, name_of }

pub var shelf = Shelf()

pub fn take_cast() {
  place = @shelf.add(play.toy.board.depths()) catch refusal {
    toasts.show(reason_for(refusal))
    return
  }

  toasts.show("{name_of(place)} is on the shelf.", kind: :success, duration: 2s)
}

table reason_for(refusal: Refusal) -> Text {
  :no_pin_out           => "No pin is out, so there's nothing to cast."
  :already_taken(place) => "{name_of(place)} already has exactly this relief."
  :full                 => "The shelf is full. Throw a cast away first."
}

pub action ask_to_throw_away() {
  skip if running

  cast = choice.cast else return
  name = name_of(@shelf.place_of(cast) else panic("the chosen cast is on the shelf"))
  is_agreed = await dialog.confirm(
    "Throw {name} away?",
    detail: "It can't be brought back.",
    accept: "Throw it away",
    decline: "Keep it",
    is_destructive: true,
  )

  if not is_agreed { return }
  throw_away(cast)

  // The button that had the focus is now disabled.
  Window.focus("take-cast")
}

fn throw_away(cast: Cast) {
  @shelf.empty(@shelf.place_of(cast) else return)
  choice.choose(:thing(:hoof))
}
