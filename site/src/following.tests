import ./hand { Stroke }
import ./mould { Mould, Pose }
import ./point { point }

// The claims on the last print would be true of an object that never made one.
test "an object that's let go makes its last print, whatever is changed afterward" {
  mould = Frozen.of(Mould { width: 1, height: 1, heights: [1.0], span: 4.0 })
  var toy = Toy(3)
  toy.grab(Stroke { shape: :mould(mould), side: :back, pose: Pose {}, aim: point(0.0, 0.0) })
  events = [Event.let_go, Event.adjust(0.5, 0.0, -90)] + List.filled(11, Event.tick)
  outcome = outcome_of(toy, 2.0, 90.0, 90, events)
  expect outcome.is_last_print and outcome.hand.stroke.pose == Pose { size: 2.0, degrees: 90.0 }
  expect not outcome_of(toy, 2.0, 90.0, 90, events[..12]).is_last_print
}
