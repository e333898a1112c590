// The controls under the drawer.
import ./board { Side }
import ./choice
import ./finish { Finish }
import ./play
import ./slider { Slider }
import ./stage

pub view PressSettings() {
  <div class="settings">
    <span id="side-label">"Press from"</span>
    <div class="segmented" role="group" aria-labelledby="side-label">
      for side in Side.all {
        <button aria-pressed={side == choice.side} on.click={choice.press_from(side)}>
          if side == :back { "Behind" } else { "In front" }
        </button>
      }
    </div>
    <label for="size">"Size"</label>
    <Slider
      id="size"
      min={choice.smallest}
      max={choice.largest}
      step="10"
      setting={choice.size}
      on.slide={play.resize(value)}
    />
    <output for="size">"{choice.size}%"</output>
    <label for="turn">"Turn"</label>
    <Slider
      id="turn"
      min={-180}
      max={180}
      step="15"
      setting={choice.turn}
      on.slide={play.turn_to(value)}
    />
    <output for="turn">"{choice.turn}°"</output>
  </div>
}

pub view FinishPicker() {
  <div class="settings">
    <span id="finish-label">"Pins"</span>
    <div class="segmented" role="group" aria-labelledby="finish-label">
      for finish in Finish.all {
        <button aria-pressed={finish == stage.finish} on.click={stage.use_finish(finish)}>
          {finish.label}
        </button>
      }
    </div>
  </div>
}

pub view Routines() {
  <div class="buttons">
    <button on.click={play.roll_from(:front)}>"Roll flat"</button>
    <button on.click={play.roll_from(:back)}>"Roll all out"</button>
    <button on.click={play.trot()}>"Send a horse"</button>
  </div>
}
