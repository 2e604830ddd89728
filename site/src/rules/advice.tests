import ./blanket { Blanket }
import ./cloth { Panel }
import ./moves { Move, by_tick, play, played, stand, walk }
import ./samples { bare_blanket, check }
import ./units { Vector }

// The advice at each tick of a new crossing.
fn advice_by_tick(take on: Blanket, moves: [Move]) -> List<Advice> {
  var game = Game(on)
  by_tick(edit game, moves, advice_for)
}

// Leaves out each item that is the same as the one before it.
fn as_they_come<T: Equal + Copy>(items: [T]) -> List<T> {
  var changes = List<T>()
  for item in items {
    if changes.last() != item { changes.push(item) }
  }

  changes
}

// The titles that the player reads during a move.
fn titles_during(edit game: Game, move: Move) -> List<Text> {
  as_they_come(by_tick(edit game, [move], it => Text(advice_for(it).title))[1..])
}

test "the advice follows a walk up to a seam and over it" {
  var on = bare_blanket()
  on.cloth.panels.push(Panel { tartan: check(50), grain: :straight, join: :seam, start: 900 })
  on.things[0].center.x = 3000.0
  on.length = 3200.0
  heard = advice_by_tick(on, [walk(70.0, 0.0, 30), walk(100.0, 0.0, 1300), stand(130)])
  expect as_they_come(heard) == [
    :hidden, :out_of_step, :in_step, :cruising, :seam_ahead, :crossing, :cruising, :settling,
    :hidden,
  ]
}

test "a fold is announced as a fold, from 420 mm away" {
  var on = bare_blanket()
  on.cloth.panels.push(Panel {
    tartan: check(100),
    grain: :turned_left,
    join: :fold,
    start: 920,
    lean: 1,
  })

  expect advice_by_tick(on, [walk(100.0, 0.0, 360)])[359..] == [:cruising, :fold_ahead]
}

test "walking into the edge is blocked" {
  game = played(bare_blanket(), :one, [walk(-100.0, 0.0, 100)])
  expect advice_for(game) == :blocked
}

test "after treading on the spot, a stop isn't called hidden until the skin has caught up" {
  var game = played(bare_blanket(), :one, [walk(-100.0, 0.0, 220)])
  expect titles_during(edit game, stand(150)) == ["Stopping", "Hidden"]
}

test "a second at two repeats doesn't count as a cruise at one" {
  var game = played(Blanket(1), :one, [walk(220.0, 0.0, 59)])
  expect titles_during(edit game, walk(110.0, 0.0, 119)) == ["In step"] and game.found.is_empty()
  expect titles_during(edit game, walk(110.0, 0.0, 30)) == ["Cruising"]
}

test "a walk along a seam, with two feet across it, is never just in step" {
  var on = bare_blanket()
  on.cloth.panels.push(Panel { tartan: check(70), grain: :straight, join: :seam, start: 230 })
  var game = Game(on)
  expect titles_during(edit game, walk(0.0, 100.0, 230)) == ["Crossing over"]
  expect game.now().mismatched > 0
}

test "turning back toward a seam is warned of" {
  heard = advice_by_tick(Blanket(2), [walk(260.0, 0.0, 780), stand(420), walk(-170.0, 0.0, 209)])
  expect heard[1371..1409].all(told => told == :seam_ahead) and heard[1409] == :crossing
}

test "walking sideways toward a slanting fold is warned of, and away from it isn't" {
  heard = advice_by_tick(Blanket(3), [
    walk(170.0, 0.0, 660), walk(0.0, -170.0, 200), stand(340), walk(240.0, 0.0, 150),
    walk(0.0, 170.0, 193),
  ])
  expect heard[816..=860].all(told => told == :cruising)
  expect heard[1506..=1543].all(told => told == :fold_ahead)
}

test "a seam is announced on the way to it, and not once it's being left behind" {
  heard = advice_by_tick(Blanket(2), [walk(260.0, 0.0, 660), walk(170.0, 0.0, 120)])
  expect heard.find(:seam_ahead) == 407 and heard[780] == :cruising
}

test "a cruise that runs into a join was warned until then, from either side and at any slant" {
  set_time_limit(2m)
  (join, lean, x, y, warning) = each(
    (Join.seam, 0, 100.0, 0.0, Advice.seam_ahead),
    (Join.seam, 0, 200.0, 100.0, Advice.seam_ahead),
    (Join.fold, 1, 100.0, 0.0, Advice.fold_ahead),
    (Join.fold, 1, 0.0, -100.0, Advice.fold_ahead),
    (Join.fold, -1, 0.0, 100.0, Advice.fold_ahead),
    (Join.fold, -1, 100.0, -100.0, Advice.fold_ahead),
  )

  // Both panels have the same strides but not the same stripes, and the magpie is out of range.
  var on = Blanket { ..bare_blanket(), length: 3200.0 }
  on.cloth.panels.push(Panel { tartan: check(50), grain: :straight, join, start: 700, lean })
  on.things[0].center.x = 3000.0

  // It waits where three and a half seconds of the stride will bring it 110 mm from the join.
  side = each(-1.0, 1.0)
  start = Vector { x: 700.0 + side * (110.0 + 1.75 * x), y: side * 1.75 * y }
  var game = played(on, :one, [walk((start.x - 200.0) / 4.0, start.y / 4.0, 480), stand(120)])
  heard = by_tick(edit game, [walk(-side * x, -side * y, 399)], advice_for)[1..].list()
  cruise = heard.find_where(told => told.title == "Cruising") else panic("it never cruised")
  length = heard[cruise..].find(:crossing) else panic("it never reached the join")
  expect heard[cruise + length - 1] == warning and not heard[..cruise + length].has(:cruising)
}

// The middle of the back stays within 320 mm of the blanket's middle line.
test "on every blanket, no place that can be walked to is in range of two joins" {
  set_time_limit(2m)
  for number in 1..=9999 {
    panels = Blanket(number).cloth.panels
    for index in 2..panels.size {
      (one, next) = (panels[index - 1], panels[index])
      narrowest = F64(next.start - one.start) - F64((next.lean - one.lean).abs()) * 320.0 / 3.0
      expect narrowest > 2.0 * F64(warning_distance)
    }
  }
}

test "against two, no advice sends the player off while the first pecks and its mate may watch" {
  expect detail_of(:hidden, :one).contains("pecks")
  expect tip_after(:out_of_step, :one).contains("pecks")
  for advice in Advice.all {
    expect not detail_of(advice, :two).contains("pecks")
    expect not tip_after(advice, :two).contains("pecks")
    expect not tip_after(advice, :two).contains("the magpie looks away")
  }
}
