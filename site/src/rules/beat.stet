// When the birds watch. That follows from the blanket and the tick, and all that the player can
// change is whether a bird lingers. Every Game is proved to keep to this timetable, so the lemmas
// hold of any crossing.
import ./blanket { Number }
import ./game { Game }
import ./magpie { Magpie, Role }
import ./moment { Moment }

spec fn first_look(number: Number) -> Int {
  if number == 1 { 360 } else { 240 }
}

spec fn look_length(number: Number) -> Int {
  if number == 1 { 180 } else if number <= 4 { 300 } else { 360 }
}

spec fn round_length(number: Number) -> Int {
  if number <= 4 { 620 } else { 680 }
}

// How long it is since a bird last looked up. This is negative before its first look.
spec fn since_look(role: Role, number: Number, tick: Int) -> Int {
  since = tick - first_look(number) - (if role == :mate { 140 } else { 0 })
  if since < 0 { since } else if number <= 4 { since % 620 } else { since % 680 }
}

// On any other blanket, a mate that lingered would break `a_lull_lasts_three_seconds`.
spec fn may_linger(role: Role, number: Number) -> Bool { role == :first or number == 1 }

spec fn lateness(bird: Magpie) -> Int {
  if bird.has_lingered { 60 } else { 0 }
}

// How many ticks a bird has left before it's due to look up or away. A flight is followed by a
// rest.
spec fn ticks_left(bird: Magpie, number: Number) -> Int {
  rest = if bird.activity == :flying { first_look(number) - lateness(bird) } else { 0 }
  bird.duration - bird.ticks + rest
}

// Whether a bird is where it should be in its round at this tick.
spec fn is_on_beat(bird: Magpie, number: Number, tick: Int) -> Bool {
  since = since_look(bird.role, number, tick)
  looks_away = look_length(number) + lateness(bird)
  next_change = if since < looks_away { looks_away } else { round_length(number) }
  bird.ticks < bird.duration
    and (bird.activity == :watching) == (0 <= since < looks_away)
    and since + ticks_left(bird, number) == (if since < 0 { 0 } else { next_change })
    and if bird.has_lingered {
      since >= look_length(number) and may_linger(bird.role, number)
    }
}

pub spec fn keeps_time(moment: Moment, number: Number, tick: Int) -> Bool {
  moment.magpie.role == :first
    and is_on_beat(moment.magpie, number, tick)
    and if moment.mate is some(mate) { mate.role == :mate and is_on_beat(mate, number, tick) }
}

// Whether a bird has counted one tick down, and if that was the last, has looked up, lingered or
// looked away.
pub spec fn counts_down(before: Magpie, after: Magpie, number: Number) -> Bool {
  is_due = ticks_left(before, number) == 1
  was_watching = before.activity == :watching
  looks_up = is_due and not was_watching
  lingers = is_due
    and was_watching
    and before.is_alarmed
    and not before.has_lingered
    and may_linger(before.role, number)
  spell = if lingers {
    60
  } else if looks_up {
    look_length(number)
  } else {
    round_length(number) - look_length(number) - lateness(before)
  }

  if before.ticks < before.duration {
    after.ticks < after.duration
      and after.role == before.role
      and ((after.activity == :watching) != was_watching) == (is_due and not lingers)
      and after.has_lingered == (lingers or (before.has_lingered and not looks_up))
      and ticks_left(after, number) == if is_due { spell } else { ticks_left(before, number) - 1 }
  }
}

pub spec fn both_count_down(before: Moment, after: Moment, number: Number) -> Bool {
  counts_down(before.magpie, after.magpie, number)
    and if before.mate is some(earlier) and after.mate is some(mate) {
      counts_down(earlier, mate, number)
    }
}

pub proof fn stays_on_beat(before: Magpie, after: Magpie, number: Number, tick: Int) {
  require counts_down(before, after, number)
  claim if is_on_beat(before, number, tick) { is_on_beat(after, number, tick + 1) }
}

// Against one magpie, this is that one in either role.
spec fn bird_at(game: Game, role: Role, tick: Int) -> Magpie {
  moment = game.moments[tick]
  if role == :mate and moment.mate is some(mate) { mate } else { moment.magpie }
}

spec fn is_watching(game: Game, role: Role, tick: Int) -> Bool {
  bird_at(game, role, tick).activity == :watching
}

spec fn looks_up(game: Game, role: Role, tick: Int) -> Bool {
  tick > 0 and is_watching(game, role, tick) and not is_watching(game, role, tick - 1)
}

// However the player steers, each bird looks up in the same ticks.
pub proof fn looks_up_on_time(game: Game, role: Role, tick: Size) {
  require tick < game.moments.size and (role == :first or game.magpies == :two)
  claim looks_up(game, role, tick) == (since_look(role, game.blanket.number, tick) == 0)
}

// A bird watches for its usual time, and for 60 ticks more if it spotted skin in the last of them.
pub proof fn lingers_over_its_last_tick(game: Game, role: Role, tick: Size) {
  require tick < game.moments.size and (role == :first or game.magpies == :two)

  spec number = game.blanket.number
  spec since = since_look(role, number, tick)
  spec overtime = since - look_length(number)
  spec has_cause = overtime >= 0 and bird_at(game, role, tick - overtime - 1).is_alarmed
  spec lingers = has_cause and may_linger(role, number)
  claim bird_at(game, role, tick).has_lingered == lingers
  claim is_watching(game, role, tick) == (since >= 0 and overtime < if lingers { 60 } else { 0 })

  // The player is never kept waiting for nothing, or for more than a second.
  claim if is_watching(game, role, tick) and overtime >= 0 { has_cause and overtime < 60 }

  if tick > 0 { lingers_over_its_last_tick(game, role, tick - 1) }
}

// The mate looks up 140 ticks after the first does, and away too unless one of them lingers.
pub proof fn mate_is_140_ticks_late(game: Game, tick: Size) {
  require tick < game.moments.size
  claim if game.magpies == :two {
    looks_up(game, :mate, tick) == (tick >= 140 and looks_up(game, :first, tick - 140))
  }

  claim if game.moments[tick].mate is some(mate) and not mate.has_lingered {
    (mate.activity == :watching)
      == (tick >= 140
        and game.moments[tick - 140].magpie.activity == :watching
        and not game.moments[tick - 140].magpie.has_lingered)
  }
}

spec fn last_to_look_away(game: Game) -> Role {
  if game.magpies == :two { :mate } else { :first }
}

// The birds keep one watch, from when the first looks up until the last looks away.
proof fn keep_one_watch(game: Game, tick: Size) {
  require tick < game.moments.size

  spec number = game.blanket.number
  spec since = since_look(:first, number, tick)
  spec due = look_length(number) + (if game.magpies == :two { 140 } else { 0 })
  spec end =
    due + (if since >= due { lateness(bird_at(game, last_to_look_away(game), tick)) } else { 0 })
  claim end <= round_length(number) - 180
  claim game.moments[tick].is_watched() == (0 <= since < end)
  claim if game.moments[tick].ticks_to_change(game.blanket) returns left {
    since + left == if since < 0 { 0 } else if since < end { end } else { round_length(number) }
  }
}

// Once a watch has ended, neither bird watches for three whole seconds.
pub proof fn a_lull_lasts_three_seconds(game: Game, last_watched: Size, later: Size) {
  require last_watched < later < game.moments.size and later <= last_watched + 180
  require game.moments[last_watched].is_watched()
  require not game.moments[last_watched + 1].is_watched()
  claim not game.moments[later].is_watched()

  keep_one_watch(game, last_watched)
  keep_one_watch(game, last_watched + 1)
  keep_one_watch(game, later)

  // Whether the last bird has lingered stays the same all through the lull.
  lingers_over_its_last_tick(game, last_to_look_away(game), last_watched)
  lingers_over_its_last_tick(game, last_to_look_away(game), last_watched + 1)
  lingers_over_its_last_tick(game, last_to_look_away(game), later)
}

// The lookout's countdown is never longer than 500 ticks. It ends just as a watch begins or ends,
// unless the last bird to look away begins to linger then.
pub proof fn the_countdown_is_true(game: Game, tick: Size, later: Size) {
  require tick <= later < game.moments.size

  spec last = last_to_look_away(game)
  spec begins_to_linger = later > 0
    and bird_at(game, last, later).has_lingered
    and not bird_at(game, last, later - 1).has_lingered
  claim if game.moments[tick].ticks_to_change(game.blanket) returns left {
    0 < left <= 500
      and if later <= tick + left {
        (game.moments[later].is_watched() == game.moments[tick].is_watched())
          == (later < tick + left or begins_to_linger)
      }
  }

  keep_one_watch(game, tick)
  keep_one_watch(game, later)

  // Once a watch is past its usual end, every tick of the round agrees on whether it lingered.
  lingers_over_its_last_tick(game, last, tick)
  lingers_over_its_last_tick(game, last, later)
  if later > 0 { lingers_over_its_last_tick(game, last, later - 1) }
}
