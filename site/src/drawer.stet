// The drawer of things to press, and the controls for how to hold them.
import browser
import ./board { Side }
import ./choice { Item }
import ./finish { Finish }
import ./mould { Mould }
import ./play
import ./stage
import ./things { Thing }
import ./thumbnail

pub view Drawer() {
  <div class="drawer" role="group" aria-label="The drawer">
    for thing in Thing.all {
      <Compartment item={:thing(thing)} label={thing.label} mould={choice.mould_of(thing)}/>
    }
    <Compartment key={choice.text} item={:letters} label="Letters" mould={choice.letters}/>
  </div>
}

view Compartment(item: Item, label: Str, mould: Frozen<Mould>?) {
  <button class="plain" aria-pressed={item == choice.item} on.click={choice.choose(item)}>
    <canvas
      aria-hidden="true"
      on.mount={if mould is some(shape) { paint(element, shape.value) }}
    ></canvas>
    {label}
  </button>
}

fn paint(canvas: HTMLCanvasElement, mould: Mould) {
  canvas.width = mould.width
  canvas.height = mould.height
  pen = canvas.get_context("2d") else return
  pixels = Uint8ClampedArray(thumbnail.pixels(mould))
  pen.put_image_data(ImageData(pixels, mould.width, mould.height), 0, 0)
}

pub view Letters() {
  <form class="letters" on.submit={play.press_letters()}>
    <input
      aria-label="Letters to press"
      placeholder="Type something to press"
      maxlength="20"
      autocomplete="off"
      value={choice.text}
      on.input={choice.type_letters(value)}
    />
    <button disabled={choice.letters is none}>"Press letters"</button>
  </form>
}

pub view Routines() {
  <div class="buttons">
    <button on.click={play.roll_from(:front)}>"Roll flat"</button>
    <button on.click={play.roll_from(:back)}>"Roll all out"</button>
    <button on.click={play.trot()}>"Send a horse"</button>
  </div>
}

pub view Look() {
  <div class="settings">
    <span id="finish-label">"Pins"</span>
    <div class="segmented" role="group" aria-labelledby="finish-label">
      for finish in Finish.all {
        <button aria-pressed={finish == stage.finish} on.click={stage.use_finish(finish)}>
          {finish.label}
        </button>
      }
    </div>
  </div>
}

pub view Grip() {
  <div class="settings">
    <span id="side-label">"Press from"</span>
    <div class="segmented" role="group" aria-labelledby="side-label">
      for side in Side.all {
        <button aria-pressed={side == choice.side} on.click={choice.press_from(side)}>
          if side == :back { "Behind" } else { "In front" }
        </button>
      }
    </div>
    <label for="size">"Size"</label>
    <input
      id="size"
      type="range"
      min="50"
      max="200"
      step="10"
      value={choice.size}
      on.input={choice.resize(value)}
    />
    <output for="size">"{choice.size}%"</output>
    <label for="turn">"Turn"</label>
    <input
      id="turn"
      type="range"
      min="-180"
      max="180"
      step="15"
      value={choice.turn}
      on.input={choice.turn_to(value)}
    />
    <output for="turn">"{choice.turn}°"</output>
  </div>
}
