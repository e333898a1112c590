// The drawer of things to press, and the box that letters are typed in.
import browser
import ./choice { Item }
import ./mould { Mould }
import ./play
import ./pointer
import ./things { Thing }
import ./thumbnail

pub view Drawer() {
  <div class="drawer" role="group" aria-label="The drawer">
    for thing in Thing.all {
      <Compartment item={:thing(thing)} label={thing.label} mould={choice.mould_of(thing)}/>
    }
    <Compartment key={choice.text} item={:letters} label="Letters" mould={choice.letters}/>
  </div>
}

pub view Compartment(item: Item, label: Str, mould: Frozen<Mould>?, ...button) {
  <button
    class="plain"
    aria-pressed={item == choice.item}
    on.click={choice.choose(item)}
    on.pointerup={if is_second_finger_tap(event) { choice.choose(item) }}
    ...
  >
    <canvas
      aria-hidden="true"
      on.mount={if mould is some(shape) { paint(element, shape.value) }}
    ></canvas>
    {label}
  </button>
}

// Choosing twice does no harm, so this needn't know whether the browser will make a click too.
fn is_second_finger_tap(event: PointerEvent) -> Bool {
  is_inside = 0.0 <= event.x <= event.width and 0.0 <= event.y <= event.height
  is_inside and pointer.is_second_finger(event, beside_mouse: true)
}

fn paint(canvas: HTMLCanvasElement, mould: Mould) {
  canvas.width = mould.width
  canvas.height = mould.height
  pen = canvas.get_context("2d") else return
  pixels = Uint8ClampedArray(thumbnail.pixels(mould))
  pen.put_image_data(ImageData(pixels, mould.width, mould.height), 0, 0)
}

pub view Letters() {
  <form class="letters" on.submit={play.press_letters()}>
    <input
      aria-label="Letters to press"
      placeholder="Type something to press"
      maxlength="20"
      autocomplete="off"
      value={choice.text}
      on.input={choice.type_letters(value)}
    />
    <button disabled={choice.letters is none}>"Press letters"</button>
  </form>
}
