// The controls under the board, which tilt it and tap it.
import icons { Icon }
import ./forces { Tilt, max_tilt }
import ./play

fn describe(tilt: Tilt) -> Text {
  if tilt == 0 { "Upright" } else if tilt < 0 { "{-tilt}° back" } else { "{tilt}° forward" }
}

pub view Stand() {
  live tilt = play.toy.wanted_tilt

  <div class="stand">
    <div class="tilt">
      <label for="tilt">"Tilt"</label>
      <output for="tilt" id="tilt-reading">
        "{describe(@tilt)} · beats the friction of {play.loose_count.with_commas()} "
        if play.loose_count == 1 { "pin" } else { "pins" }
      </output>
      <input
        id="tilt"
        type="range"
        min={-max_tilt}
        max={max_tilt}
        aria-valuetext={describe(@tilt)}
        value={@tilt}
        on.input={play.lean(value)}
      />
    </div>
    <button disabled={@tilt == 0} on.click={play.lean(0)}>"Stand it up"</button>
    <button class="primary" on.click={play.tap_top()}><Icon name={icons.vibrate}/>"Tap"</button>
  </div>
}
