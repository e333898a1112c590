// Draws the walnut frame, and the brass stand that it swings in.
import browser
import math { tau }
import ./camera { Camera, Spot }
import ./frame { inner_corner, outer_corner, thickness }
import ./point { Point, point }

const post_x = outer_corner.x + 2.2
const desk_y = outer_corner.y + 2.5

pub fn draw_behind_pins(pen: CanvasRenderingContext2D, camera: Camera) {
  draw_shadow(pen)
  draw_post(pen, 1.0)
  draw_edges(pen, camera)
  draw_face(pen, camera)
}

pub fn draw_before_pins(pen: CanvasRenderingContext2D) { draw_post(pen, -1.0) }

fn draw_shadow(pen: CanvasRenderingContext2D) {
  pen.save()
  lay_flat(
    pen,
    Camera(0).project(point(0.0, desk_y), 0.0),
    Camera(0).project(point(1.0, desk_y), 0.0),
  )
  pen.scale(1, 0.08)
  shade = pen.create_radial_gradient(0, 0, 25, 0, 0, 62)
  shade.add_color_stop(0, "rgb(0 0 0 / 0.6)")
  shade.add_color_stop(1, "rgb(0 0 0 / 0)")
  pen.fill_style = shade
  pen.fill_rect(-62, -62, 124, 124)
  pen.restore()
}

// Moves the pen's origin to a spot, with its x axis toward another that's a pitch away.
fn lay_flat(pen: CanvasRenderingContext2D, origin: Spot, across: Spot) {
  pen.transform(across.x - origin.x, across.y - origin.y, 0, origin.scale, origin.x, origin.y)
}

// The stand doesn't tilt. `side` is -1 for the post on the left, and 1 for the one on the right.
fn draw_post(pen: CanvasRenderingContext2D, side: F64) {
  camera = Camera(0)
  (axis, foot) = (-thickness / 2.0, point(side * post_x, desk_y))
  pivot = camera.project(point(side * post_x, 0.0), axis)
  draw_brass(pen, camera.project(foot, axis - 10.0), camera.project(foot, axis + 10.0), 1.9)
  draw_brass(pen, camera.project(foot, axis), pivot, 1.5)
  draw_brass(pen, camera.project(point(side * (outer_corner.x + 0.3), 0.0), axis), pivot, 1.3)
  draw_stud(pen, pivot, 1.8)
}

// Narrower and paler strokes, each a little nearer the lamp, make a rod look round.
fn draw_brass(pen: CanvasRenderingContext2D, from: Spot, to: Spot, width: F64) {
  pen.line_cap = :round
  for (color, part) in [("#3a2a10", 1.0), ("#7c5f27", 0.72), ("#b99549", 0.42), ("#f3dfa2", 0.14)] {
    shift = (1.0 - part) * width * from.scale * 0.16
    pen.stroke_style = color
    pen.line_width = width * part * from.scale
    pen.begin_path()
    pen.move_to(from.x - shift, from.y - shift)
    pen.line_to(to.x - shift, to.y - shift)
    pen.stroke()
  }

  pen.line_cap = :butt
}

fn draw_stud(pen: CanvasRenderingContext2D, spot: Spot, pitches: F64) {
  radius = pitches * spot.scale
  shine = pen.create_radial_gradient(
    spot.x - radius * 0.35,
    spot.y - radius * 0.4,
    0,
    spot.x,
    spot.y,
    radius,
  )
  shine.add_color_stop(0, "#fff3c8")
  shine.add_color_stop(0.4, "#c9a250")
  shine.add_color_stop(1, "#4a3512")
  pen.fill_style = shine
  pen.begin_path()
  pen.arc(spot.x, spot.y, radius, 0, tau)
  pen.fill()
}

// Clockwise from the top left.
fn corners(corner: Point) -> [Point; 4] {
  [-corner, point(corner.x, -corner.y), corner, point(-corner.x, corner.y)]
}

fn trace_outline(pen: CanvasRenderingContext2D, spots: [Spot]) {
  pen.begin_path()
  for spot in spots { pen.line_to(spot.x, spot.y) }
  pen.close_path()
}

fn trace_rectangle(pen: CanvasRenderingContext2D, camera: Camera, corner: Point) {
  trace_outline(pen, corners(corner).map(place => camera.project(place, 0.0)))
}

// Draws those of the top, right, bottom and left edges that face the eye.
fn draw_edges(pen: CanvasRenderingContext2D, camera: Camera) {
  outline = corners(outer_corner)
  for i, color in ["#94623a", "#24150b", "#35200f", "#4a2c17"] {
    (from, to) = (outline[i], outline[(i + 1) % 4])
    middle = (from + to) / 2.0
    if (camera.eye().xy() - middle).dot(middle) <= 0.0 { continue }
    ends = [(from, 0.0), (to, 0.0), (to, -thickness), (from, -thickness)]
    spots = ends.map(((place, height)) => camera.project(place, height))
    wood = pen.create_linear_gradient(spots[0].x, spots[0].y, spots[2].x, spots[2].y)
    wood.add_color_stop(0, color)
    wood.add_color_stop(1, "#402614")
    trace_outline(pen, spots)
    pen.fill_style = wood
    pen.fill()
  }
}

fn draw_face(pen: CanvasRenderingContext2D, camera: Camera) {
  (near_lamp, far) = (camera.project(-outer_corner, 0.0), camera.project(outer_corner, 0.0))
  wood = pen.create_linear_gradient(near_lamp.x, near_lamp.y, far.x, far.y)
  wood.add_color_stop(0, "#8a5832")
  wood.add_color_stop(0.45, "#5f3a1f")
  wood.add_color_stop(1, "#3d2413")
  trace_rectangle(pen, camera, outer_corner)
  pen.fill_style = wood
  pen.fill()
  pen.stroke_style = "rgb(255 214 160 / 0.3)"
  pen.line_width = 1.5
  pen.stroke()
  draw_grain(pen, camera)

  trace_rectangle(pen, camera, inner_corner)
  pen.fill_style = "#08090b"
  pen.fill()
  pen.stroke_style = "#b8964f"
  pen.line_width = 3
  pen.stroke()
  for place in corners((inner_corner + outer_corner) / 2.0) {
    draw_stud(pen, camera.project(place, 0.0), 1.0)
  }
}

// The grain runs along each rail. Its lines wander, so no two are parallel.
fn draw_grain(pen: CanvasRenderingContext2D, camera: Camera) {
  for line in 0..16 {
    seed = F64(line)
    spots = corners(inner_corner).map(corner => {
      out = 0.5 + seed * 0.265 + 0.3 * (seed * 2.4 + corner.x + corner.y * 3.0).sin()
      camera.project(corner + corner.map(part => out * part.sign()), 0.0)
    })

    trace_outline(pen, spots)
    pen.stroke_style = "rgb(28 12 3 / {0.17 + 0.12 * (seed * 5.1).sin()})"
    pen.line_width = 1.3 + 0.8 * (seed * 3.7).sin()
    pen.stroke()
  }
}
