import ./mould { Pose }
import ./holes { hole_near }
import ./point { point }

test "every thing is nearly as high as the pins can slide, and isn't cut off by its mould" {
  for thing in Thing.all {
    mould = thing.mould()
    expect mould.heights.any(height => height > 0.9)
    for i in 0..mould.width {
      (last_x, last_y) = (mould.width - 1, mould.height - 1)
      expect [mould.cell(i, 0), mould.cell(i, last_y), mould.cell(0, i), mould.cell(last_x, i)]
        == [0.0; 4]
    }
  }
}

test "a hoof has a high wall, a hollow sole and a raised frog" {
  reach = Thing.hoof.mould().reach(Pose {}, 100)
  expect reach[hole_near(point(0.0, -12.5))] == 100
  expect reach[hole_near(point(5.0, -6.0))] == 40
  expect reach[hole_near(point(0.0, 1.0))] > 80
}
