// The casts that the player has taken.
import storage
import widgets/dialog
import widgets/toasts
import ./cast { Cast }
import ./cast_store
import ./choice
import ./play
import ./shelf { Placed, Refusal, Shelf, name_of }

var stored = cast_store.load()

// The casts that the browser wouldn't store, which stay for this visit.
var unstored: List<Placed> = []

pub live shelf = Shelf.of(@stored + @unstored)
live other_tabs = storage.watch(cast_store.prefix, on.outside_change: read_again())

pub fn is_stored(cast: Cast) -> Bool { @stored.any(placed => placed.cast == cast) }

fn read_again() {
  @stored = cast_store.load()
  @unstored = @unstored.filter(placed => not is_stored(placed.cast))
  if choice.cast is some(cast) and @shelf.place_of(cast) is none { choice.choose(:thing(:hoof)) }
}

fn keep(placed: Placed) {
  @unstored.retain(other => other.cast != placed.cast)
  if not cast_store.save(placed) { @unstored.push(placed) }
}

pub fn take_cast() {
  // This tab may not have heard yet of what another has done.
  read_again()
  placed = @shelf.admit(play.toy.board.depths()) catch refusal {
    toasts.show(reason_for(refusal))
    return
  }

  keep(placed)
  read_again()
  name = name_of(placed.place)
  if is_stored(placed.cast) {
    toasts.show("{name} is on the shelf.", kind: :success, duration: 2s)
  } else {
    toasts.show("This browser couldn't store {name}. It stays for this visit only.", kind: :warning)
  }
}

table reason_for(refusal: Refusal) -> Text {
  :no_pin_out           => "No pin is out, so there's nothing to cast."
  :already_taken(place) => "{name_of(place)} already has exactly this relief."
  :full                 => "The shelf is full. Throw a cast away first."
}

pub action ask_to_throw_away() {
  skip if running

  cast = choice.cast else return
  name = name_of(@shelf.place_of(cast) else panic("the chosen cast is on the shelf"))
  is_agreed = await dialog.confirm(
    "Throw {name} away?",
    detail: "It can't be brought back.",
    accept: "Throw it away",
    decline: "Keep it",
    is_destructive: true,
  )

  if not is_agreed { return }
  throw_away(cast)

  // The button that had the focus is now disabled.
  Window.focus("take-cast")
}

// It goes by the cast and not its place, which another tab may have refilled meanwhile.
fn throw_away(cast: Cast) {
  claim before cast_store.remove(removed) { removed == cast }

  read_again()
  settle_places()
  @unstored.retain(placed => placed.cast != cast)
  _ = cast_store.remove(cast)
  read_again()
  if is_stored(cast) {
    toasts.show("This browser couldn't throw the cast away.", kind: :error)
  }
}

// A cast that had to make way is given the place where it stands, so that it keeps its number when
// another place is emptied.
fn settle_places() {
  shown = copy @shelf
  for placed in @stored + @unstored {
    if shown.place_of(placed.cast) is some(place) and place != placed.place {
      keep(Placed { ..placed, place })
    }
  }
}
