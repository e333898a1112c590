// The second half of a double click on a dialog lands on whatever the dialog was covering. This
// makes it do nothing, whichever dialog it was. It stops the click itself, but a control that acts
// on a pointer's own events has to ask `is_stray` first.
import browser
import ./point { Point, distance, point }

// A press is stray if it begins within this time and distance of the click that closed a dialog.
const stray_ms = 500.0
const stray_pixels = 30.0

data Click { dialog: Element, pixel: Point, time: F64 }

// The latest click on a dialog or its backdrop, unless a key was pressed before the dialog closed.
var dialog_click: Click? = none

// The pointer that was the last to go down, if its press was stray.
var stray_pointer: Int? = none

fn window_pixel_of(event: PointerEvent) -> Point { point(event.client_x, event.client_y) }

// Whether this event begins a stray press, or comes from a pointer that has begun one. That lasts
// until the next pointer goes down.
pub fn is_stray(event: PointerEvent) -> Bool {
  if is_press(event) { follows_closing_click(event) } else { @stray_pointer == event.id }
}

// While one button is down, a browser reports a press of another as a move that names it.
fn is_press(event: PointerEvent) -> Bool {
  kind = browser.event_of(event.handle)?.type
  kind == "pointerdown" or (kind == "pointermove" and not event.touch and event.button >= 0)
}

// It goes by the events' own times, since a busy page may hear of them late.
fn follows_closing_click(press: PointerEvent) -> Bool {
  closing = @dialog_click else return false
  not closing.dialog.is_connected
    and press.time_stamp - closing.time <= stray_ms
    and distance(window_pixel_of(press), closing.pixel) <= stray_pixels
}

// A finger's touch events go on whatever became of its pointer's, and have no pointer to ask about.
pub fn cancel_if_stray(touch_start: BasicEvent) {
  if @stray_pointer is not none { touch_start.prevent_default() }
}

pub fn down_on_page(event: PointerEvent) {
  if not is_stray(event) { return }
  @stray_pointer = event.id

  // Otherwise it would move the focus, select text or take hold of a slider.
  event.prevent_default()
}

pub fn up_on_page(event: PointerEvent) {
  dialog = browser.event_of(event.handle)?.target_element?.closest("dialog") else return
  @dialog_click = Click { dialog, pixel: window_pixel_of(event), time: event.time_stamp }
}

// These hear their events before any control does, and also those that a dialog keeps to itself.
pub fn listen() {
  window.on_pointerdown(_ => @stray_pointer = none, capture: true)
  window.on_click(event => stop_if_stray(event), capture: true)
  window.on_keydown(_ => forget_if_open(), capture: true)
}

// A click that a key makes has a count of 0.
fn stop_if_stray(click: MouseEvent) {
  if @stray_pointer is none or click.detail == 0 { return }
  click.prevent_default()
  click.stop_propagation()
}

fn forget_if_open() {
  if @dialog_click is some(click) and click.dialog.is_connected { @dialog_click = none }
}
