import ./samples { played }

test "the lookout counts down to the next look up, and then until both have looked away" {
  game = played(6, :two, [(0.0, 920)])
  expect [0, 239, 240, 300, 599, 600, 739, 740, 919, 920].map(tick => {
    game.moments[tick].ticks_to_change(game.blanket)
  }) == [240, 1, 500, 440, 141, 140, 1, 180, 1, 500]
}

test "each of the three beats leaves a lull, when the birds fly as when they stay" {
  (number, lull) = each((1, 300), (2, 180), (5, 180))
  game = played(number, :two, [(each(0.0, 315.0), 110), (0.0, 1300)])
  changes = List.filled_by(game.ticks(), tick => tick + 1).filter(tick => {
    game.moments[tick].is_watched() != game.moments[tick - 1].is_watched()
  })

  expect changes[2] - changes[1] == lull
}
