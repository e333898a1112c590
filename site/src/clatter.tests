test "still pins are silent, and a whole board of moving ones doesn't clip" {
  expect loudness(0) == 0.0 and loudness(400) == 2.0 * loudness(100)
  peak = samples().map(sample => F64(sample).abs()).max() else panic("there are samples")
  expect 0.2 < peak * loudness(7200) < 1.0
}
