// The canvas that shows the board.
import browser
import widgets/toasts
import ./camera { Camera, picture_height, picture_width }
import ./finish { Finish }
import ./frame_painter
import ./keys
import ./pin_painter { PinPainter }
import ./play
import ./pointer
import ./scene { Scene }

pub var finish = Finish.steel
var pixel_width = 0

pub fn use_finish(wanted: Finish) { @finish = wanted }

// The canvas is clear round the board, so the picture is given a backdrop.
pub action save_picture() {
  skip if running

  canvas = document.element("canvas#board")
  picture = OffscreenCanvas(canvas.width, canvas.height)
  pen = picture.get_context("2d") else panic("a new canvas has a 2D context")
  pen.fill_style = "#1b2224"
  pen.fill_rect(0, 0, canvas.width, canvas.height)
  pen.draw_image(canvas, 0, 0)
  png = await picture.convert_to_blob(type: "image/png") catch _ {
    toasts.show("This browser couldn't make the picture.", kind: :error)
    return
  }

  Files.download(File([png], "pin-board.png", type: "image/png"))
}

pub view Stage() {
  <div class="stage">
    <canvas
      id="board"
      class.on-frame={pointer.is_on_frame}
      role="application"
      aria-label="The pin board. The arrow keys aim, and Space presses."
      tabindex="0"
      on.mount={await keep_painted(element)}
      on.pointerdown={pointer.down(event)}
      on.pointermove={pointer.move(event)}
      on.pointerup={pointer.up(event)}
      on.pointercancel={pointer.cancel(event)}
      on.pointerleave={pointer.leave()}
      on.keydown={keys.down_on_board(event)}
      on.keyup={keys.up_on_board(event)}
      on.blur={keys.leave_board()}
      on.contextmenu.prevent={}
    ></canvas>
  </div>
}

fn measure(canvas: HTMLCanvasElement) {
  @pixel_width = (F64(canvas.client_width) * window.device_pixel_ratio).to_int_clamped(640, 2560)
}

// Paints at most once a frame, and not at all while nothing changes.
fn keep_painted(canvas: HTMLCanvasElement) {
  pen = canvas.get_context("2d") else return
  measure(canvas)
  ResizeObserver(_ => measure(canvas)).observe(canvas)
  loop {
    (width, metal) = (@pixel_width, @finish)
    canvas.width = width
    canvas.height = (F64(width) * picture_height / picture_width).round()
    pen.scale(F64(width) / picture_width, F64(width) / picture_width)
    painter = PinPainter(metal, width / 80)
    while @pixel_width == width and @finish == metal {
      painted = play.scene
      paint(pen, painter, painted)
      _ = await Window.next_frame()
      await until play.scene != painted or @pixel_width != width or @finish != metal
    }
  }
}

fn paint(pen: CanvasRenderingContext2D, painter: PinPainter, scene: Scene) {
  pen.clear_rect(0, 0, picture_width, picture_height)
  frame_painter.draw_behind_pins(pen, Camera(scene.tilt))
  painter.draw(pen, scene)
  frame_painter.draw_before_pins(pen)
}
