import ./blanket { Blanket }
import ./moves { played, stand, walk }
import ./report { Report }
import ./samples { mate_at, peak_of }
import ./units { Vector }

fn countdowns_at(game: Game, ticks: [Int]) -> List<Int> {
  ticks.map(tick => game.moments[tick].ticks_to_change(game.blanket))
}

test "the lookout counts down to the next look up, and then until both have looked away" {
  game = played(Blanket(6), :two, [stand(920)])
  expect countdowns_at(game, [0, 239, 240, 300, 599, 600, 739, 740, 919, 920])
    == [240, 1, 500, 440, 141, 140, 1, 180, 1, 500]
}

test "each of the three beats leaves a lull, when the birds fly as when they stay" {
  (number, lull) = each((1, 300), (2, 180), (5, 180))
  game = played(Blanket(number), :two, [walk(each(0.0, 315.0), 0.0, 110), stand(1300)])
  changes = List.filled_by(game.ticks(), tick => tick + 1).filter(tick => {
    game.moments[tick].is_watched() != game.moments[tick - 1].is_watched()
  })

  expect changes[2] - changes[1] == lull
}

test "setting off half a second early makes the magpie linger, and loses Unnoticed" {
  game = played(Blanket(1), :one, [stand(505), walk(220.0, 0.0, 1000)])
  for tick, moment in game.moments {
    expect moment.is_watched() == (tick is 360..=599 | 980..=1159)
    expect (moment.magpie.activity == :flying) == (tick is 600..=679 | 1160..=1239)
  }

  expect game.moments[680].magpie.place() == Vector { x: 1180.0, y: 220.0 }
  expect countdowns_at(game, [520, 539, 540, 599, 600, 680]) == [20, 1, 60, 1, 380, 300]
  expect game.outcome == :home and game.ticks() == 1356 and peak_of(game) == 36_445
  expect not Report(game).medals.has(:unnoticed)
}

test "one tick decides whether it lingers" {
  (wait, spotted, looks_away, peak) = each((538, 132, 600, 23_336), (539, 0, 540, 0))
  game = played(Blanket(1), :one, [stand(wait), walk(220.0, 0.0, 1000)])
  expect game.moments[539].spotted == spotted and peak_of(game) == peak
  expect game.moments[looks_away - 1].is_watched() and not game.moments[looks_away].is_watched()
}

test "it lingers only once, and picks its dish by the stride that it leaves" {
  game =
    played(Blanket(6), :one, [walk(300.0, 0.0, 120), stand(460), walk(300.0, 0.0, 30), stand(400)])
  for tick, moment in game.moments {
    expect moment.is_watched() == (tick is 240..=659 | 920..=1279)
  }

  expect game.moments[659].spotted > 0 and game.moments[660].magpie.activity == :flying
  expect game.moments[740].magpie.place() == Vector { x: 1180.0, y: -186.0 }
  expect game.ticks() == 1010 and peak_of(game) == 35_435
}

test "the lookout counts the mate's extra second, but not the first's, which ends sooner" {
  first = played(Blanket(2), :two, [stand(380), walk(60.0, 0.0, 400)])
  expect not first.moments[539].magpie.has_lingered and first.moments[540].magpie.has_lingered
  expect countdowns_at(first, [539, 540, 560]) == [141, 140, 120]

  mate = played(Blanket(1), :two, [stand(540), walk(300.0, 0.0, 60), stand(400)])
  expect countdowns_at(mate, [679, 680, 739, 740]) == [1, 60, 1, 240]
}

test "the mate doesn't linger where that would leave a lull of less than three seconds" {
  (number, looks_away) = each((2, 680), (5, 740), (6, 740))
  game = played(Blanket(number), :two, [stand(looks_away - 20), walk(100.0, 0.0, 20), stand(180)])
  expect mate_at(game, looks_away - 1).is_alarmed
  expect game.moments[looks_away..].map(moment => moment.is_watched())
    == List.filled(180, false) + [true]
}
