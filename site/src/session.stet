// The crossing that's being played, and its clock.
import router
import storage
import ./rules/blanket { Blanket, Number }
import ./rules/cues { Signs }
import ./rules/demo
import ./rules/frames { ticks_due }
import ./rules/game { Game }
import ./rules/magpie { Magpies }
import ./rules/records { Records }
import ./rules/report { Medal, Report }
import ./sound
import ./steering

// After the last tick there's this long for the magpie to pounce, before the trail is shown.
pub const ending_seconds = 1.0

pub type Phase = title | playing | paused | ending | finished

// The choice is kept in the address, so that a link or a reload has it too.
pub live magpies = if router.query("magpies") == "2" { Magpies.two } else { Magpies.one }

// Each choice has its own slot, so not even a tab with an older game can save over the other's.
live against_one = storage.slot("chameleon-records", Records {})
live against_two = storage.slot("chameleon-records-two", Records {})
pub live best_crossings = if @magpies == :one { @against_one.value } else { @against_two.value }

pub var phase = Phase.title
pub var game = Game(Blanket(1))
pub var summary: Report? = none
pub var seconds_since_end = 0.0

// Whether a crossing has the screen to itself, with no title, pause or finish over it.
pub live crossing_fills_screen = @phase is :playing | :ending

// The tick that's on show at the finish.
pub var replayed_tick = 0

// The part of a tick that has passed since the last whole one. It starts at a half, or on a
// screen with a frame for each tick, the least jitter would give some frames two ticks and some
// none.
var spare_ticks = 0.5

pub fn begin(number: Number) {
  sound.wake()
  reset(Game(Blanket(number), magpies: @magpies), :playing)
  set_address(number, @magpies)
}

// A link can name a blanket, so that a friend can try the same one.
pub fn linked_number() -> Number? { Number.of(try router.query("blanket")?.to_int()) }

pub fn choose(choice: Magpies) { set_address(linked_number(), choice) }

fn set_address(blanket: Number?, choice: Magpies) {
  match (blanket, choice) {
    (none, :one) => router.replace("?")
    (none, :two) => router.replace("?magpies=2")
    (some(number), :one) => router.replace("?blanket={number}")
    (some(number), :two) => router.replace("?blanket={number}&magpies=2")
  }
}

pub fn start_over() { begin(@game.blanket.number) }

pub fn pause() {
  if @phase == :playing { @phase = :paused }

  // A key that's let go in a dialog or in another window is never reported.
  steering.let_go()
}

pub fn resume() {
  if @phase != :paused { return }
  sound.wake()
  @phase = :playing
}

pub fn show_title() {
  reset(Game(Blanket(1)), :title)
  set_address(none, @magpies)
}

fn reset(take fresh: Game, next: Phase) {
  @game = fresh
  @phase = next
  @summary = none
  @spare_ticks = 0.5
  @seconds_since_end = 0.0
  steering.stop()
}

pub fn replay(tick: Int) { @replayed_tick = tick.clamp(0, @game.ticks()) }

pub fn advance(seconds: F64) {
  match @phase {
    :title => {
      play(seconds)
      if @game.outcome != :creeping { reset(Game(Blanket(1)), :title) }
    }
    :playing => {
      before = Signs(@game)
      play(seconds)
      for cue in cues.between(before, Signs(@game)) { sound.play(cue) }
      if @game.outcome != :creeping { end() }
    }
    :paused => return
    :ending | :finished => {
      @seconds_since_end += seconds
      if @seconds_since_end >= ending_seconds { @phase = :finished }
    }
  }
}

fn play(seconds: F64) {
  for _ in 0..ticks_due(edit @spare_ticks, seconds) {
    @game.tick(if @phase == :title { demo.aim_at(@game.ticks()) } else { steering.aim })
  }
}

fn end() {
  result = Report(@game)
  if @game.outcome == :home {
    match @game.magpies {
      :one => record_against_one(@game, result.medals)
      :two => record_against_two(@game, result.medals)
    }
  }

  @phase = :ending
  @summary = result
  @replayed_tick = @game.ticks()
}

// Only these two write to the slots, and each is only ever called for its own kind of crossing.
fn record_against_one(crossing: Game, medals: [Medal]) {
  proved require crossing.magpies == :one

  (number, ticks) = (crossing.blanket.number, crossing.ticks())
  @against_one.change(it => it.add(number, ticks, medals))
}

fn record_against_two(crossing: Game, medals: [Medal]) {
  proved require crossing.magpies == :two

  (number, ticks) = (crossing.blanket.number, crossing.ticks())
  @against_two.change(it => it.add(number, ticks, medals))
}
