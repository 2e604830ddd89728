import ./blanket { Blanket }
import ./magpie { Magpies }
import ./moves { Move, by_tick, played, stand, walk }
import ./samples { bare_blanket }
import ./units { Vector }

// Each cue that's due during a move, with its tick.
fn heard_during(edit game: Game, move: Move) -> List<(Int, Cue)> {
  start = game.ticks()
  signs = by_tick(edit game, [move], it => Signs(it))
  var heard = List<(Int, Cue)>()
  for index in 1..signs.size {
    for cue in between(signs[index - 1], signs[index]) { heard.push((start + index, cue)) }
  }

  heard
}

test "each thing that happens is heard once" {
  on = Blanket { ..bare_blanket(), flies: [Vector { x: 700.0, y: 50.0 }] }
  heard = [200.0, 50.0].map(stride => {
    var game = Game(on)
    heard_during(edit game, walk(stride, 0.0, 1000)).map(((_, cue)) => cue)
  })

  expect heard[0] == [:click, :vanish, :gulp, :look_up, :home]
  expect heard[1] == [:look_up, :chatter, :caught]
}

test "two birds' watch is heard once, as the first looks up" {
  var game = Game(Blanket(6), magpies: :two)
  expect heard_during(edit game, stand(1500)) == [(240, :look_up), (920, :look_up)]
}

test "skin that only the mate spots sets off the chatter" {
  var game = played(Blanket(1), :two, [stand(540)])
  expect heard_during(edit game, walk(300.0, 0.0, 1)) == [(541, :chatter)]
}

test "a bird that lingers isn't heard to look up again" {
  (magpies, wait) = each((Magpies.one, 505), (Magpies.two, 660))
  var game = played(Blanket(1), magpies, [stand(wait)])
  heard = heard_during(edit game, walk(220.0, 0.0, 1000 - wait))
  expect game.outcome == :creeping and game.moments[740].birds().any(bird => bird.has_lingered)
  expect heard.filter(((_, cue)) => cue == :look_up) == [(980, :look_up)]
}
