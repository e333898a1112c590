// Runs of strokes that the hand makes by itself.
import ./board { Depth, Depths, Side, travel }
import ./cast { Cast }
import ./hand { Stroke }
import ./holes { half_width }
import ./mould { Mould, Pose }
import ./point { Point, point, turned }

fn print(mould: Frozen<Mould>, place: Point, size: F64, degrees: F64, side: Side) -> Stroke {
  Stroke { shape: :mould(mould), side, pose: Pose { place, size, degrees }, aim: place }
}

// A horse crosses the middle of the board, putting its left and right feet down in turn. Its
// heading is in degrees clockwise from straight up.
pub fn trot(hoof: Frozen<Mould>, heading: F64, side: Side) -> List<Stroke> {
  List.filled_by(5, step => {
    to_right = if step % 2 == 0 { -1.0 } else { 1.0 }
    place = turned(point(9.5 * to_right + 1.5, 18.5 * F64(2 - step)), heading.to_radians())
    print(hoof, place, 0.84, heading + 7.0 * to_right, side)
  })
}

// A rolling pin as tall as the board runs right across it. It starts well off the edge, so that
// it's all the way in by the first pin.
pub fn roll(rolling_pin: Frozen<Mould>, side: Side) -> List<Stroke> {
  start = print(rolling_pin, point(-half_width - 32.0, 0.0), 2.0, 0.0, side)
  [Stroke { ..start, aim: point(half_width + 4.0, 0.0), top_speed: 3.5 }]
}

// A plate from in front sends back each pin that's further out than it was, and then one from
// behind brings out each that's further back.
pub fn put_back(cast: Cast) -> List<Stroke> {
  hollow = cast.depths.map(depth => Depth(travel - depth))
  [press_plate(hollow, :front, cast.middle()), press_plate(cast.depths, :back, cast.middle())]
}

// The place is where the hand holds it, which is the row that the cutaway shows.
fn press_plate(heights: Depths, side: Side, place: Point) -> Stroke {
  Stroke { shape: :plate(Frozen.of(heights)), side, pose: Pose { place }, aim: place }
}
