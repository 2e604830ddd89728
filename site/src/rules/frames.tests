type Rate = Int where 4 <= it <= 1000

fn ticks_for(frames: [F64]) -> List<Int> {
  var spare = 0.5, ticks = List<Int>()
  for seconds in frames { ticks.push(ticks_due(edit spare, seconds)) }
  ticks
}

test "two seconds are 120 ticks on any screen" (rate: Rate) {
  expect ticks_for(List.filled(2 * rate, 1.0 / F64(rate))).sum() == 120
}

test "at 60 frames a second, a little jitter still leaves one tick in each frame" {
  expect ticks_for([0.016, 0.017, 0.018, 0.015, 0.017, 0.0]) == [1, 1, 1, 1, 1, 0]
}
