// The canvas that shows the board.
import browser
import ./camera { picture_height, picture_width }
import ./forces { Tilt }
import ./pin_painter { PinPainter }
import ./play

// All that the picture depends on. It's only painted again when this changes.
data Scene { revision: Int, tilt: Tilt, pixel_width: Int }

var pixel_width = 0
live scene = Scene { revision: play.revision, tilt: play.toy.tilt, pixel_width: @pixel_width }

pub view Stage() {
  <canvas
    id="board"
    role="img"
    aria-label="The pin board"
    on.mount={await keep_painted(element)}
  ></canvas>
}

fn measure(canvas: HTMLCanvasElement) {
  @pixel_width = (F64(canvas.client_width) * window.device_pixel_ratio).to_int_clamped(640, 2560)
}

fn keep_painted(canvas: HTMLCanvasElement) {
  pen = canvas.get_context("2d") else return
  measure(canvas)
  ResizeObserver(_ => measure(canvas)).observe(canvas)
  loop {
    width = @pixel_width
    canvas.width = width
    canvas.height = (F64(width) * picture_height / picture_width).round()
    pen.scale(F64(width) / picture_width, F64(width) / picture_width)
    painter = PinPainter(width / 80)
    while @pixel_width == width {
      painted = @scene
      paint(pen, painter)
      _ = await Window.next_frame()
      await until @scene != painted
    }
  }
}

fn paint(pen: CanvasRenderingContext2D, painter: PinPainter) {
  pen.clear_rect(0, 0, picture_width, picture_height)
  painter.draw(pen, play.toy.board.pins, play.toy.tilt)
}
