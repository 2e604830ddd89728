// When the birds watch, which follows from the blanket and the tick, whatever the player does.
// Every Game is proved to keep to this timetable, so the lemmas hold of any crossing.
import ./blanket { Number }
import ./game { Game, Moment }
import ./magpie { Magpie }

spec fn first_look(number: Number) -> Int {
  if number == 1 { 360 } else { 240 }
}

spec fn look_length(number: Number) -> Int {
  if number == 1 { 180 } else if number <= 4 { 300 } else { 360 }
}

spec fn round_length(number: Number) -> Int {
  if number <= 4 { 620 } else { 680 }
}

// How long it is since the first magpie last looked up. This is negative before its first look.
spec fn since_look(number: Number, tick: Int) -> Int {
  since = tick - first_look(number)
  if since < 0 { since } else if number <= 4 { since % 620 } else { since % 680 }
}

spec fn is_looking(number: Number, tick: Int) -> Bool {
  0 <= since_look(number, tick) < look_length(number)
}

// How many ticks a bird has left before it looks up or away. A flight is followed by a rest.
spec fn ticks_left(bird: Magpie, number: Number) -> Int {
  bird.duration - bird.ticks + (if bird.activity == :flying { first_look(number) } else { 0 })
}

// Whether a bird is where the first magpie should be in its round at this tick.
spec fn is_on_beat(bird: Magpie, number: Number, tick: Int) -> Bool {
  since = since_look(number, tick)
  next_change = if is_looking(number, tick) { look_length(number) } else { round_length(number) }
  bird.ticks < bird.duration
    and (bird.activity == :watching) == is_looking(number, tick)
    and since + ticks_left(bird, number) == if since < 0 { 0 } else { next_change }
}

pub spec fn keeps_time(moment: Moment, number: Number, tick: Int) -> Bool {
  is_on_beat(moment.magpie, number, tick)
    and if moment.mate is some(mate) { is_on_beat(mate, number, tick - 140) }
}

// Whether a bird has counted one tick down, and has looked up or away if that was the last.
pub spec fn counts_down(before: Magpie, after: Magpie, number: Number) -> Bool {
  is_due = ticks_left(before, number) == 1
  spell = if after.activity == :watching {
    look_length(number)
  } else {
    round_length(number) - look_length(number)
  }

  if before.ticks < before.duration {
    after.ticks < after.duration
      and ((after.activity == :watching) != (before.activity == :watching)) == is_due
      and ticks_left(after, number) == if is_due { spell } else { ticks_left(before, number) - 1 }
  }
}

pub proof fn stays_on_beat(before: Magpie, after: Magpie, number: Number, tick: Int) {
  require counts_down(before, after, number)
  claim if is_on_beat(before, number, tick) { is_on_beat(after, number, tick + 1) }
}

// The mate looks up and away 140 ticks after the first does.
pub proof fn mate_is_140_ticks_late(game: Game, tick: Size) {
  require tick < game.moments.size
  claim if game.moments[tick].mate is some(mate) {
    (mate.activity == :watching)
      == (tick >= 140 and game.moments[tick - 140].magpie.activity == :watching)
  }
}

// Once a watch has ended, neither bird watches for three whole seconds.
pub proof fn a_lull_lasts_three_seconds(game: Game, last_watched: Size, later: Size) {
  require last_watched < later < game.moments.size and later <= last_watched + 180
  require game.moments[last_watched].is_watched()
  require not game.moments[last_watched + 1].is_watched()
  claim not game.moments[later].is_watched()
}

// The lookout's countdown ends just as a watch begins or ends. It's never longer than 500 ticks, so
// every watch does end.
pub proof fn the_countdown_is_true(game: Game, tick: Size, later: Size) {
  require tick <= later < game.moments.size
  claim if game.moments[tick].ticks_to_change(game.blanket) returns left {
    0 < left <= 500
      and if later <= tick + left {
        (game.moments[later].is_watched() == game.moments[tick].is_watched())
          == (later < tick + left)
      }
  }
}
