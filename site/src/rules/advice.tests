import ./cloth { Panel }
import ./samples { bare_blanket, check, hold }

test "the advice follows a walk up to a seam and over it" {
  var on = bare_blanket()
  on.cloth.panels.push(Panel { tartan: check(50), grain: :straight, join: :seam, start: 900 })
  on.things[0].center.x = 3000.0
  on.length = 3200.0
  var game = Game(on), heard: List<Advice> = [advice_for(game)]
  for (x, ticks) in [(70.0, 30), (100.0, 1300), (0.0, 130)] {
    for _ in 0..ticks {
      hold(edit game, x, 0.0, 1)
      if heard.last() != advice_for(game) { heard.push(advice_for(game)) }
    }
  }

  expect heard == [
    :hidden, :out_of_step, :in_step, :cruising, :seam_ahead, :crossing, :cruising, :settling,
    :hidden,
  ]
}

test "a fold is announced as a fold, from 420 mm away" {
  var on = bare_blanket()
  on.cloth.panels.push(Panel {
    tartan: check(100),
    grain: :turned_left,
    join: :fold,
    start: 920,
    lean: 1,
  })

  var game = Game(on)
  hold(edit game, 100.0, 0.0, 359)
  expect advice_for(game) == :cruising
  hold(edit game, 100.0, 0.0, 1)
  expect advice_for(game) == :fold_ahead
}

test "walking into the edge is blocked" {
  var game = Game(bare_blanket())
  hold(edit game, -100.0, 0.0, 100)
  expect advice_for(game) == :blocked
}
