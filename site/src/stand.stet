// The controls under the board, which tilt it and tap it.
import icons { Icon }
import ./forces { Tilt, max_tilt }
import ./holes { hole_count }
import ./play
import ./slider { Slider }
import ./steady { Steady }

fn describe(tilt: Tilt) -> Text {
  if tilt == 0 { "Upright" } else if tilt < 0 { "{-tilt}° back" } else { "{tilt}° forward" }
}

fn reading_of(tilt: Tilt, loose_count: Int) -> Text {
  pins = if loose_count == 1 { "pin" } else { "pins" }
  "{describe(tilt)} · beats the friction of {loose_count.with_commas()} {pins}"
}

pub view Stand() {
  live tilt = play.toy.wanted_tilt

  <div class="stand">
    <div class="tilt">
      <label for="tilt">"Tilt"</label>
      <Steady room_for={[reading_of(max_tilt, hole_count)]}>
        <output for="tilt" id="tilt-reading">{reading_of(@tilt, play.loose_count)}</output>
      </Steady>
      <Slider
        id="tilt"
        min={-max_tilt}
        max={max_tilt}
        aria-valuetext={describe(@tilt)}
        setting={@tilt}
        on.slide={play.lean(value)}
      />
    </div>
    <button disabled={@tilt == 0} on.click={play.lean(0)}>"Stand it up"</button>
    <button class="primary" on.click={play.tap_top()}><Icon name={icons.vibrate}/>"Tap"</button>
  </div>
}
