// The drawer of things to press, and the controls for how to hold them.
import browser
import ./board { Side }
import ./choice
import ./mould { Mould }
import ./things { Thing }
import ./thumbnail

pub view Drawer() {
  <div class="drawer" role="group" aria-label="The drawer">
    for thing in Thing.all {
      <button class="plain" aria-pressed={thing == choice.thing} on.click={choice.choose(thing)}>
        <Thumbnail mould={choice.mould_of(thing)}/>
        {thing.label}
      </button>
    }
  </div>
}

view Thumbnail(mould: Frozen<Mould>) {
  <canvas aria-hidden="true" on.mount={paint(element, mould.value)}></canvas>
}

fn paint(canvas: HTMLCanvasElement, mould: Mould) {
  canvas.width = mould.width
  canvas.height = mould.height
  pen = canvas.get_context("2d") else return
  pixels = Uint8ClampedArray(thumbnail.pixels(mould))
  pen.put_image_data(ImageData(pixels, mould.width, mould.height), 0, 0)
}

pub view Grip() {
  <div class="settings">
    <span id="side-label">"Press from"</span>
    <div class="segmented" role="group" aria-labelledby="side-label">
      for side in Side.all {
        <button aria-pressed={side == choice.side} on.click={choice.press_from(side)}>
          if side == :back { "Behind" } else { "In front" }
        </button>
      }
    </div>
    <label for="size">"Size"</label>
    <input
      id="size"
      type="range"
      min="50"
      max="200"
      step="10"
      value={choice.size}
      on.input={choice.resize(value)}
    />
    <output for="size">"{choice.size}%"</output>
    <label for="turn">"Turn"</label>
    <input
      id="turn"
      type="range"
      min="-180"
      max="180"
      step="15"
      value={choice.turn}
      on.input={choice.turn_to(value)}
    />
    <output for="turn">"{choice.turn}°"</output>
  </div>
}
