// The canvas that shows the board.
import browser
import ./board { Pin }
import ./camera { Camera, picture_height, picture_width }
import ./forces { Tap, Tilt, jolts }
import ./frame_painter
import ./pin_painter { PinPainter }
import ./play
import ./pointer

// All that the picture depends on. It's only painted again when this changes.
data Scene { pins: List<Pin>, tilt: Tilt, taps: List<Tap>, pixel_width: Int }

var pixel_width = 0

live scene = Scene {
  pins: play.toy.board.pins,
  tilt: play.toy.tilt,
  taps: play.toy.taps,
  pixel_width: @pixel_width,
}

pub view Stage() {
  <div class="stage">
    <canvas
      id="board"
      role="img"
      aria-label="The pin board"
      on.mount={await keep_painted(element)}
      on.pointerdown={pointer.down(event)}
      on.pointermove={pointer.move(event)}
      on.pointerup={pointer.up(event)}
      on.pointercancel={pointer.cancel(event)}
      on.contextmenu.prevent={}
    ></canvas>
  </div>
}

fn measure(canvas: HTMLCanvasElement) {
  @pixel_width = (F64(canvas.client_width) * window.device_pixel_ratio).to_int_clamped(640, 2560)
}

fn keep_painted(canvas: HTMLCanvasElement) {
  pen = canvas.get_context("2d") else return
  measure(canvas)
  ResizeObserver(_ => measure(canvas)).observe(canvas)
  loop {
    width = @pixel_width
    canvas.width = width
    canvas.height = (F64(width) * picture_height / picture_width).round()
    pen.scale(F64(width) / picture_width, F64(width) / picture_width)
    painter = PinPainter(width / 80)
    while @pixel_width == width {
      painted = @scene
      paint(pen, painter, painted)
      _ = await Window.next_frame()
      await until @scene != painted
    }
  }
}

fn paint(pen: CanvasRenderingContext2D, painter: PinPainter, shown: Scene) {
  pen.clear_rect(0, 0, picture_width, picture_height)
  frame_painter.draw_behind_pins(pen, Camera(shown.tilt))
  painter.draw(pen, shown.pins, shown.tilt, jolts(shown.taps))
  frame_painter.draw_before_pins(pen)
}
