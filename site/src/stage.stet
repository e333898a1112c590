// The canvas that shows the board.
import browser
import widgets/toasts
import ./camera { Camera, picture_height, picture_width }
import ./finish { Finish }
import ./frame_painter
import ./keys
import ./picture { Area, Picture, picture_of }
import ./pin_painter { PinPainter }
import ./play
import ./pointer

// The canvas is started afresh whenever any of this changes.
data Setup { finish: Finish, pixel_width: Int, wipe_count: Int }

pub var finish = Finish.steel
var pixel_width = 0
var wipe_count = 0
live setup = Setup { finish: @finish, pixel_width: @pixel_width, wipe_count: @wipe_count }

pub fn use_finish(wanted: Finish) { @finish = wanted }

// The canvas is clear round the board, so the picture is given a backdrop.
pub action save_picture() {
  skip if running

  canvas = document.element("canvas#board")
  picture = OffscreenCanvas(canvas.width, canvas.height)
  pen = picture.get_context("2d") else panic("a new canvas has a 2D context")
  pen.fill_style = "#1b2224"
  pen.fill_rect(0, 0, canvas.width, canvas.height)
  pen.draw_image(canvas, 0, 0)
  png = await picture.convert_to_blob(type: "image/png") catch _ {
    toasts.show("This browser couldn't make the picture.", kind: :error)
    return
  }

  Files.download(File([png], "pin-board.png", type: "image/png"))
}

pub view Stage() {
  <div class="stage">
    <canvas
      id="board"
      class.on-frame={pointer.is_on_frame}
      role="application"
      aria-label="The pin board. The arrow keys aim, and Space presses."
      tabindex="0"
      on.mount={await keep_painted(element)}
      on.pointerdown={pointer.down(event)}
      on.pointermove={pointer.move(event)}
      on.pointerup={pointer.up(event)}
      on.pointercancel={pointer.cancel(event)}
      on.pointerleave={pointer.leave(event)}
      on.keydown={keys.down_on_board(event)}
      on.keyup={keys.up_on_board(event)}
      on.blur={keys.leave_board()}
      on.contextmenu.prevent={}
    ></canvas>
  </div>
}

fn measure(canvas: HTMLCanvasElement) {
  @pixel_width = (F64(canvas.client_width) * window.device_pixel_ratio).to_int_clamped(640, 2560)
}

// Paints at most once a frame, and not at all while nothing changes.
fn keep_painted(canvas: HTMLCanvasElement) {
  pen = canvas.get_context("2d") else return
  measure(canvas)
  ResizeObserver(_ => measure(canvas)).observe(canvas)

  // A phone may wipe the canvas while the page is in the background.
  canvas.on_contextrestored(_ => @wipe_count += 1)
  loop {
    begun = @setup
    canvas.width = begun.pixel_width
    canvas.height = (F64(begun.pixel_width) * picture_height / picture_width).round()
    painter = PinPainter(begun.finish, begun.pixel_width / 80)
    var painted: Picture? = none
    while @setup == begun {
      scene = play.scene
      picture = picture_of(scene)
      if picture.area_changed_since(painted) is some(area) { paint(pen, painter, picture, area) }
      painted = picture
      _ = await Window.next_frame()
      await until play.scene != scene or @setup != begun
    }
  }
}

fn paint(pen: CanvasRenderingContext2D, painter: PinPainter, picture: Picture, area: Area) {
  scale = F64(pen.canvas.width) / picture_width

  // The area is trimmed to whole pixels, since a blurred edge would leave a seam.
  from = (area.top_left * scale).map(part => part.ceil())
  size = (area.bottom_right * scale).map(part => part.floor()) - from
  pen.save()
  pen.begin_path()
  pen.rect(from.x, from.y, size.x, size.y)
  pen.clip()
  pen.clear_rect(from.x, from.y, size.x, size.y)
  pen.scale(scale, scale)
  frame_painter.draw_behind_pins(pen, Camera(picture.tilt))
  painter.draw(pen, picture, area)
  frame_painter.draw_before_pins(pen)
  pen.restore()
}
