import ./blanket { Blanket }
import ./cloth { Panel }
import ./samples { bare_blanket, check, hold }

test "the advice follows a walk up to a seam and over it" {
  var on = bare_blanket()
  on.cloth.panels.push(Panel { tartan: check(50), grain: :straight, join: :seam, start: 900 })
  on.things[0].center.x = 3000.0
  on.length = 3200.0
  var game = Game(on), heard: List<Advice> = [advice_for(game)]
  for (x, ticks) in [(70.0, 30), (100.0, 1300), (0.0, 130)] {
    for _ in 0..ticks {
      hold(edit game, x, 0.0, 1)
      if heard.last() != advice_for(game) { heard.push(advice_for(game)) }
    }
  }

  expect heard == [
    :hidden, :out_of_step, :in_step, :cruising, :seam_ahead, :crossing, :cruising, :settling,
    :hidden,
  ]
}

test "a fold is announced as a fold, from 420 mm away" {
  var on = bare_blanket()
  on.cloth.panels.push(Panel {
    tartan: check(100),
    grain: :turned_left,
    join: :fold,
    start: 920,
    lean: 1,
  })

  var game = Game(on)
  hold(edit game, 100.0, 0.0, 359)
  expect advice_for(game) == :cruising
  hold(edit game, 100.0, 0.0, 1)
  expect advice_for(game) == :fold_ahead
}

test "walking into the edge is blocked" {
  var game = Game(bare_blanket())
  hold(edit game, -100.0, 0.0, 100)
  expect advice_for(game) == :blocked
}

// The titles that the player reads while holding an aim, each one once for each time it comes up.
fn titles_holding(edit game: Game, x: F64, y: F64, ticks: Int) -> List<Text> {
  var titles = List<Text>()
  for _ in 0..ticks {
    hold(edit game, x, y, 1)
    title = advice_for(game).title
    if titles.last() != title { titles.push(title) }
  }

  titles
}

test "after treading on the spot, a stop isn't called hidden until the skin has caught up" {
  var game = Game(bare_blanket())
  hold(edit game, -100.0, 0.0, 220)
  expect titles_holding(edit game, 0.0, 0.0, 150) == ["Stopping", "Hidden"]
}

test "a second at two repeats doesn't count as a cruise at one" {
  var game = Game(Blanket(1))
  hold(edit game, 220.0, 0.0, 59)
  expect titles_holding(edit game, 110.0, 0.0, 119) == ["In step"] and game.found.is_empty()
  expect titles_holding(edit game, 110.0, 0.0, 30) == ["Cruising"]
}

test "a walk along a seam, with two feet across it, is never just in step" {
  var on = bare_blanket()
  on.cloth.panels.push(Panel { tartan: check(70), grain: :straight, join: :seam, start: 230 })
  var game = Game(on)
  expect titles_holding(edit game, 0.0, 100.0, 230) == ["Crossing over"]
  expect game.now().mismatched > 0
}
