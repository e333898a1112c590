// The shelf of casts, and its buttons.
import ./casting
import ./choice
import ./drawer { Compartment }
import ./play
import ./shelf { name_of, place_count }

pub view CastShelf() {
  <div class="casts" role="group" aria-label="The shelf of casts">
    <div class="shelf">
      for place in 0..place_count {
        if casting.shelf.casts[place] is some(cast) {
          <Compartment
            key={cast}
            item={:cast(cast)}
            label={name_of(place)}
            mould={Frozen.of(cast.mould().squared())}
            data-tip={if casting.is_stored(cast) { none } else { "Kept for this visit only" }}
          />
        } else {
          <button class="plain" disabled><span class="vacant"></span>{name_of(place)}</button>
        }
      }
    </div>
    <div class="buttons">
      // The board lets go of the keyboard's object if it loses the focus.
      <button
        id="take-cast"
        on.mousedown={if play.holder == :keyboard { event.prevent_default() }}
        on.click={casting.take_cast()}
      >
        "Take a cast"
      </button>
      <button disabled={choice.cast is none} on.click={play.put_back()}>"Put back"</button>
      <button disabled={choice.cast is none} on.click={casting.ask_to_throw_away()}>
        "Throw away"
      </button>
    </div>
  </div>
}
