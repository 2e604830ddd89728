import ./anatomy
import ./moves { played, stand, walk }
import ./samples { bare_blanket }
import ./units { Vector }

test "a steady cruise shows only in its first two seconds" {
  flies: List<Vector> = [Vector { x: 600.0, y: 300.0 }]
  game = played(Blanket { ..bare_blanket(), flies }, :one, [walk(100.0, 0.0, 2000)])
  report = Report(game)

  // At 50 mm a second a step takes 32 ticks, so four begin before tick 120, of 1,392.
  expect report.steps.size == 44 and report.invisible_steps == 40
  expect report.steps[..5].map(step => step.mismatched > 0) == [true, true, true, true, false]
  expect report.peak == 0 and report.medals == [:unnoticed, :smooth]
}

test "a step that was spotted says so, and being caught earns nothing" {
  game = played(bare_blanket(), :one, [walk(50.0, 0.0, 2000)])
  report = Report(game)
  expect report.steps.all(step => step.was_spotted == (step.last >= 240))
  expect report.steps.last()?.mismatched == anatomy.spots.size
  expect report.peak == pounce_at and report.medals.is_empty()
}

test "a stumble under the magpie's eye loses the medal for going unnoticed" {
  game = played(bare_blanket(), :one, [
    walk(100.0, 0.0, 300), walk(50.0, 0.0, 60), walk(100.0, 0.0, 2000),
  ])
  expect game.outcome == :home and Report(game).medals == [:smooth, :well_fed]
}

test "Well fed takes all three flies, and two aren't enough" {
  (last_y, is_won) = each((60.0, true), (160.0, false))
  flies: List<Vector> = [
    Vector { x: 500.0 },
    Vector { x: 800.0, y: -60.0 },
    Vector { x: 1200.0, y: last_y },
  ]
  game = played(Blanket { ..bare_blanket(), flies }, :one, [walk(100.0, 0.0, 2000)])
  expect game.outcome == :home and Report(game).medals.has(:well_fed) == is_won
}

// Dashes for home, a little to one side of anything in the way.
fn dash(game: Game) -> Vector {
  here = game.pose().place.in_mm()
  in_the_way = game.blanket.things.first_where(thing => {
    0.0 < thing.center.x - here.x < 130.0 and (thing.center.y - here.y).abs() < 105.0
  })

  thing = in_the_way else return Vector { x: 300.0, y: -0.3 * here.y }
  passes_right = if thing.center.y.abs() > 150.0 {
    thing.center.y < 0.0
  } else {
    here.y > thing.center.y
  }

  Vector { x: 200.0, y: if passes_right { 220.0 } else { -220.0 } }
}

test "with patience, each blanket can be crossed without raising any suspicion" {
  var game = Game(Blanket(each(1, 2, 3, 4, 5, 6, 77, 9999)))
  while game.outcome == :creeping and game.ticks() < 12_000 {
    bird = game.now().magpie
    has_time = bird.activity != :watching and bird.ticks_to_change(game.blanket) > 160
    game.tick(if has_time { dash(game) } else { Vector {} })
  }

  expect game.outcome == :home and Report(game).peak == 0
  expect not Report(game).medals.has(:smooth)
}

test "after the first blanket, a plain dash for home is caught" {
  var game = Game(Blanket(each(2..=5)))
  while game.outcome == :creeping and game.ticks() < 12_000 { game.tick(dash(game)) }
  expect game.outcome == :caught
}

test "Two for joy is won by equalling par, and not by a tick more" {
  (wait, is_won) = each((1429, true), (1430, false))
  game = played(Blanket(1), :two, [stand(wait), walk(220.0, 0.0, 1000)])
  report = Report(game)
  expect game.outcome == :home and game.ticks() == wait + 851 and report.peak == 0
  expect report.medals.has(:unnoticed) and report.medals.has(:two_for_joy) == is_won
}

test "Two for joy allows a little suspicion" {
  game = played(Blanket(2), :two, [
    walk(315.0, 0.0, 160), walk(260.0, 0.0, 360), walk(315.0, 0.0, 240), walk(170.0, 0.0, 1000),
  ])
  expect Report(game).medals == [:unnoticed, :smooth, :two_for_joy]
}

test "a quick crossing doesn't win Two for joy if it's noticed, or against one magpie" {
  noticed =
    played(Blanket(1), :two, [stand(540), walk(300.0, 0.0, 60), stand(140), walk(220.0, 0.0, 1000)])
  expect noticed.outcome == :home and is_within_par(noticed)
  expect not Report(noticed).medals.has(:two_for_joy)
  expect Report(played(Blanket(1), :one, [walk(220.0, 0.0, 1000)])).medals == [:unnoticed, :smooth]
}

test "on every blanket, par is a whole number of seconds, so the page shows it exactly" {
  for number in 1..=9999 {
    expect [38.0, 60.0, 82.0, 104.0].has(par_seconds(Blanket(number)))
  }
}
