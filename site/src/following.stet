// The proof that a held object comes to the size and turn that were last asked for. The page runs
// none of this.
import ./board { travel }
import ./event { Event }
import ./hand { Hand }
import ./toy { Toy }

// `is_last_print` says that the object starts to come out in the next tick.
pub data Outcome { hand: Hand, is_last_print: Bool }

spec fn is_same_object(hand: Hand, start: Toy) -> Bool {
  first = start.hand else return false
  identical(hand.stroke.shape, first.stroke.shape) and hand.stroke.side == first.stroke.side
}

// The hand after the last change that's made while it holds its object, and then these events. It
// goes no further than the object's last print.
pub fn outcome_of(start: Toy, size: F64, degrees: F64, turn_by: Int, events: [Event]) -> Outcome {
  require start.hand?.phase == :holding
  claim is_same_object(result.hand, start)
  claim if result.is_last_print or events.count(event => event is :tick) >= 10 {
    identical((result.hand.stroke.pose.size, result.hand.stroke.pose.degrees), (size, degrees))
  }

  claim if result.is_last_print { result.hand.sunk == travel }
  claim result.hand.phase == :holding or events.any(event => event is :let_go)

  var toy = copy start
  toy.adjust(size, degrees, turn_by)
  for done, event in events {
    invariant toy.hand is some(held)
      and is_same_object(held, start)
      and identical(held.goal(), (size, degrees))
      and held.ticks_left() <= max(10 - events[..done].count(it => it is :tick), 0)
      and held.phase != :withdrawing
      and (held.phase == :holding or events[..done].any(it => it is :let_go))

    hand = toy.hand else panic("the object is in")
    match event {
      :tick => toy.tick()
      :lean(tilt) => toy.lean(tilt)
      :tap(place, seed) => toy.tap(place, seed)
      :drag(aim) => toy.drag(aim)
      :let_go => toy.let_go()

      // While it's held, a later change would be the last one.
      :adjust(other_size, other_degrees, other_turn_by) => if hand.phase != :holding {
        toy.adjust(other_size, other_degrees, other_turn_by)
      }
    }

    if toy.hand is none or toy.hand?.phase == :withdrawing {
      return Outcome { hand, is_last_print: true }
    }
  }

  Outcome { hand: toy.hand else panic("the object is in"), is_last_print: false }
}
