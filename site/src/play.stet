// The toy that's on the page, and the clock that drives it.
import ./hand { Stroke }
import ./mould { Pose }
import ./point { point }
import ./things { Thing }
import ./toy { Toy }

const tick_ms = 1000.0 / 60.0

pub var toy = opening_toy()

// This counts the ticks in which a pin has moved, which is cheaper to watch than the pins are.
pub var revision = 0

fn opening_toy() -> Toy {
  var opening = Toy(u32(Random.below(1_000_000)))
  opening.perform(Thing.all.map(thing => {
    place = point(F64(Int(thing)) * 22.0 - 33.0, F64(Int(thing) % 2) * 30.0 - 15.0)
    Stroke { mould: Frozen.of(thing.mould()), side: :back, pose: Pose { place }, aim: place }
  }))

  opening
}

task keep_time {
  run while not @toy.is_at_rest()

  var last_frame = await Window.next_frame()
  var owed_ms = tick_ms / 2.0
  loop {
    now = await Window.next_frame()

    // A hidden tab gets no frames, so a long gap counts as a short one.
    owed_ms += min(now - last_frame, 100.0)
    last_frame = now
    while owed_ms >= tick_ms {
      owed_ms -= tick_ms
      @toy.tick()
      if @toy.moved_count > 0 { @revision += 1 }
    }
  }
}
