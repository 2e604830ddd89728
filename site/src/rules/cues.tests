import ./blanket { Blanket }
import ./magpie { Magpies }
import ./samples { bare_blanket, hold, played }
import ./units { Vector }

fn heard_walking(stride: F64) -> List<Cue> {
  var game = Game(Blanket { ..bare_blanket(), flies: [Vector { x: 700.0, y: 50.0 }] })
  var heard = List<Cue>()
  for _ in 0..1000 {
    before = Signs(game)
    hold(edit game, stride, 0.0, 1)
    heard.append(between(before, Signs(game)))
  }

  heard
}

test "each thing that happens is heard once" {
  expect heard_walking(200.0) == [:click, :vanish, :gulp, :look_up, :home]
  expect heard_walking(50.0) == [:look_up, :chatter, :caught]
}

test "two birds' watch is heard once, as the first looks up" {
  var game = Game(Blanket(6), magpies: :two), heard = List<(Size, Cue)>()
  for _ in 0..1500 {
    before = Signs(game)
    hold(edit game, 0.0, 0.0, 1)
    heard.append(between(before, Signs(game)).map(cue => (game.ticks(), cue)))
  }

  expect heard == [(240, :look_up), (920, :look_up)]
}

test "skin that only the mate spots sets off the chatter" {
  dash = [(0.0, 540), (300.0, 1)]
  expect between(Signs(played(1, :two, dash[..1])), Signs(played(1, :two, dash))) == [:chatter]
}

test "a bird that lingers isn't heard to look up again" {
  (magpies, wait) = each((Magpies.one, 505), (Magpies.two, 660))
  var game = played(1, magpies, [(0.0, wait)]), look_ups = List<Size>()
  while game.ticks() < 1000 {
    before = Signs(game)
    hold(edit game, 220.0, 0.0, 1)
    if between(before, Signs(game)).has(:look_up) { look_ups.push(game.ticks()) }
    expect game.outcome == :creeping
  }

  expect game.moments[740].birds().any(bird => bird.has_lingered) and look_ups == [980]
}
