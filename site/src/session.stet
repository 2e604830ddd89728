// The crossing that's being played, and its clock.
import ./rules/blanket { Blanket }
import ./rules/game { Game }
import ./rules/units { Vector, ticks_per_second }

pub var game = Game(Blanket(1))

// Where the player wants the chameleon to be in two seconds, from where it is.
pub var aim = Vector {}

// The part of a tick that has passed since the last whole one.
var spare_ticks = 0.0

pub fn aim_at(offset: Vector) { @aim = offset }

pub fn advance(seconds: F64) {
  @spare_ticks += seconds * F64(ticks_per_second)
  while @spare_ticks >= 1.0 {
    @spare_ticks -= 1.0
    @game.tick(@aim)
  }
}
