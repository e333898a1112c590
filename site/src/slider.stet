// A slider that a second finger can work while the first holds an object.
import browser
import ./pointer
import ./stray_clicks

pub view Slider(setting: Int, min: Int, max: Int, on.slide: Int, ...input) {
  // It goes on sliding if the object is let go meanwhile.
  var second_finger: Int? = none

  // The browser ignores a finger whose first move is up or down, which it takes for a scroll. It
  // allows a lone finger some slack before it judges that, but a second finger none.
  fn follow(event: PointerEvent) {
    if pointer.is_second_finger(event) { @second_finger = event.id }
    if @second_finger != event.id { return }
    if move_knob(event, min, max) is some(moved) { on.slide(moved) }
  }

  // The browser moves the knob by a finger's touch events, so a stray finger's are canceled.
  <input
    type="range"
    min={min}
    max={max}
    value={setting}
    on.input={on.slide(value)}
    on.touchstart={stray_clicks.cancel_if_stray(event)}
    on.pointermove={follow(event)}
    on.pointerup={@second_finger = none}
    on.pointercancel={@second_finger = none}
    ...
  />
}

// Brings the knob under the finger, and gives the slider's value if that has changed.
fn move_knob(event: PointerEvent, min: Int, max: Int) -> Int? {
  input = try browser.event_of(event.handle)?.target?.as<HTMLInputElement>()
  before = input.value
  knob = knob_width()

  // The browser rounds this to a step, and stops it at the ends.
  input.value_as_number = F64(min) + F64(max - min) * (event.x - knob / 2.0) / (event.width - knob)
  if input.value == before { none } else { input.value.to_int() }
}

// In Stet's look it's 1rem.
fn knob_width() -> F64 {
  size = window.get_computed_style(document.element("html")).get_property_value("font-size")
  size.strip_suffix("px")?.to_float() else panic("a computed size is in pixels")
}
