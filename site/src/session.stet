// The crossing that's being played, and its clock.
import ./rules/blanket { Blanket }
import ./rules/game { Game }
import ./rules/units { ticks_per_second }
import ./steering

pub var game = Game(Blanket(1))

// The part of a tick that has passed since the last whole one.
var spare_ticks = 0.0

pub fn advance(seconds: F64) {
  @spare_ticks += seconds * F64(ticks_per_second)
  while @spare_ticks >= 1.0 {
    @spare_ticks -= 1.0
    @game.tick(steering.aim)
  }
}
