// The crossing that's being played, and its clock.
import ./rules/blanket { Blanket, Number }
import ./rules/game { Game }
import ./rules/report { Report }
import ./rules/units { ticks_per_second }
import ./steering

// After the last tick there's this long for the magpie to pounce, before the trail is shown.
pub const ending_seconds = 1.0

pub type Phase = playing | ending | finished

pub var phase = Phase.playing
pub var game = Game(Blanket(1))
pub var summary: Report? = none
pub var seconds_since_end = 0.0

// The tick that's on show at the finish.
pub var replayed_tick = 0

// The part of a tick that has passed since the last whole one.
var spare_ticks = 0.0

pub fn begin(number: Number) {
  @game = Game(Blanket(number))
  @phase = :playing
  @summary = none
  @spare_ticks = 0.0
  @seconds_since_end = 0.0
  steering.stop()
}

pub fn replay(tick: Int) { @replayed_tick = tick.clamp(0, @game.ticks()) }

pub fn advance(seconds: F64) {
  match @phase {
    :playing => play(seconds)
    :ending | :finished => {
      @seconds_since_end += seconds
      if @seconds_since_end >= ending_seconds { @phase = :finished }
    }
  }
}

fn play(seconds: F64) {
  @spare_ticks += seconds * F64(ticks_per_second)
  while @spare_ticks >= 1.0 {
    @spare_ticks -= 1.0
    @game.tick(steering.aim)
  }

  if @game.outcome != :creeping { end() }
}

fn end() {
  @phase = :ending
  @summary = Report(@game)
  @replayed_tick = @game.ticks()
}
