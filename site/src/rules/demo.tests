import ./blanket { Blanket }
import ./game { Game }

test "the demo gets home without being suspected" {
  var game = Game(Blanket(1))
  for tick in 0..1200 { game.tick(aim_at(tick)) }
  expect game.outcome == :home and game.moments.all(moment => moment.suspicion == 0)
}
