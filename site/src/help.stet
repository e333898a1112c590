// The words that tell the player what to do.
import widgets/dialog
import widgets/shortcuts
import ./board { travel }
import ./choice
import ./keys
import ./play
import ./steady { Steady }

table Advice | words: Str {
  usual      | "Press or drag on the pins. Drag the frame up or down to tilt it, and click it to tap."
  no_letters | "There are no letters to press. Type some in the box under the drawer."
  none_out   | "No pins are out to be pushed back. Press from behind, or roll them all out."
  all_out    | "Every pin is right out. Press from in front to carve into them."
}

// A press that could do nothing gets an explanation.
pub view Hint() {
  live is_all_out = play.toy.board.pins.all(pin => pin.depth == travel)
  live advice: Advice = if choice.item == :letters and choice.letters is none {
    :no_letters
  } else if choice.side == :front and play.standing_count == 0 {
    :none_out
  } else if choice.side == :back and @is_all_out {
    :all_out
  } else {
    :usual
  }

  <Steady class="hint" room_for={Advice.all.map(it => Text(it.words))}>
    <p id="hint" role="status">{@advice.words}</p>
  </Steady>
}

pub view Help(on.close) {
  <dialog.Dialog class="help" aria-labelledby="help-title" on.close={on.close()}>
    <h2 id="help-title" tabindex="-1" autofocus>"How to play"</h2>
    <p>
      "Take something from the drawer, and press it into the pins. From behind it pushes them out, "
      "and from in front it sends them back. Drag it to leave a wake."
    </p>
    <p>
      "While you hold it in, change Size or Turn to swell it or steer it, with A, D, Q and E or a "
      "second finger on a slider. A change of side or of object waits for the next press."
    </p>
    <p>
      "Every pin has its own friction, so a tilt only frees the loose ones. Tap the board to shake "
      "the rest. A right click taps it wherever you point."
    </p>
    <p>
      "Take a cast to keep a relief on the shelf, even after a reload. Choose a cast to press it "
      "like anything in the drawer. Put back makes the whole board match it again, and Throw away "
      "empties its place."
    </p>
    <p>
      "Once you've tabbed to the board, the arrow keys aim, more finely with Shift. Space presses "
      "at the marks, and T taps there. These keys work anywhere but in the text box:"
    </p>
    <shortcuts.Sheet commands={keys.commands}/>
    <button on.click={on.close()}>"Close"</button>
  </dialog.Dialog>
}
