import ./blanket { Blanket }
import ./samples { bare_blanket, hold }
import ./units { Vector }

fn heard_walking(stride: F64) -> List<Cue> {
  var game = Game(Blanket { ..bare_blanket(), flies: [Vector { x: 700.0, y: 50.0 }] })
  var heard = List<Cue>()
  for _ in 0..1000 {
    before = Signs(game)
    hold(edit game, stride, 0.0, 1)
    heard.append(between(before, Signs(game)))
  }

  heard
}

test "each thing that happens is heard once" {
  expect heard_walking(200.0) == [:click, :vanish, :gulp, :look_up, :home]
  expect heard_walking(50.0) == [:look_up, :chatter, :caught]
}
