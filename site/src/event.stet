// The proofs in `following.stet` and `putting_back.stet` follow the toy through any list of events.
// The page runs none of this.
import ./forces { Tilt }
import ./point { Point }

// All that can happen to the toy without a new stroke taking over. Each is one of its methods.
pub type Event =
  | tick
  | lean(Tilt)
  | tap(place: Point, seed: u32)
  | drag(aim: Point)
  | adjust(size: F64, degrees: F64, turn_by: Int)
  | let_go
