// The crossing that's being played, and its clock.
import router
import storage
import ./rules/blanket { Blanket, Number }
import ./rules/cues { Signs }
import ./rules/demo
import ./rules/frames { ticks_due }
import ./rules/game { Game }
import ./rules/records { Records }
import ./rules/report { Report }
import ./sound
import ./steering

// After the last tick there's this long for the magpie to pounce, before the trail is shown.
pub const ending_seconds = 1.0

pub type Phase = title | playing | paused | ending | finished

live saved = storage.slot("chameleon-records", Records {})
pub live best_crossings = @saved.value

pub var phase = Phase.title
pub var game = Game(Blanket(1))
pub var summary: Report? = none
pub var seconds_since_end = 0.0

// The tick that's on show at the finish.
pub var replayed_tick = 0

// The part of a tick that has passed since the last whole one. It starts at a half, or on a
// screen with a frame for each tick, the least jitter would give some frames two ticks and some
// none.
var spare_ticks = 0.5

pub fn begin(number: Number) {
  sound.wake()
  reset(number, :playing)
  router.replace("?blanket={number}")
}

pub fn start_over() { begin(@game.blanket.number) }

pub fn pause() {
  if @phase == :playing { @phase = :paused }

  // A key that's let go in a dialog or in another window is never reported.
  steering.let_go()
}

pub fn resume() {
  if @phase != :paused { return }
  sound.wake()
  @phase = :playing
}

pub fn show_title() {
  reset(1, :title)
  router.replace("?")
}

fn reset(number: Number, next: Phase) {
  @game = Game(Blanket(number))
  @phase = next
  @summary = none
  @spare_ticks = 0.5
  @seconds_since_end = 0.0
  steering.stop()
}

pub fn replay(tick: Int) { @replayed_tick = tick.clamp(0, @game.ticks()) }

pub fn advance(seconds: F64) {
  match @phase {
    :title => {
      play(seconds)
      if @game.outcome != :creeping { reset(1, :title) }
    }
    :playing => {
      before = Signs(@game)
      play(seconds)
      for cue in cues.between(before, Signs(@game)) { sound.play(cue) }
      if @game.outcome != :creeping { end() }
    }
    :paused => return
    :ending | :finished => {
      @seconds_since_end += seconds
      if @seconds_since_end >= ending_seconds { @phase = :finished }
    }
  }
}

fn play(seconds: F64) {
  for _ in 0..ticks_due(edit @spare_ticks, seconds) {
    @game.tick(if @phase == :title { demo.aim_at(@game.ticks()) } else { steering.aim })
  }
}

fn end() {
  result = Report(@game)
  (number, ticks) = (@game.blanket.number, @game.ticks())
  if @game.outcome == :home { @saved.change(it => it.add(number, ticks, result.medals)) }
  @phase = :ending
  @summary = result
  @replayed_tick = ticks
}
