// The birds and their suspicion in one tick, and how the next tick's follow from them.
import ./beat { both_count_down, keeps_time }
import ./blanket { Blanket }
import ./body { Pose }
import ./magpie { Magpie, Role, spots_skin }
import ./sight { Gaze, Suspicion, pounce_at }
import ./skin { Patch }
import ./stride { Stride }

// `mismatched` counts the patches that were wrong, and `spotted` those that either bird saw.
pub data Moment {
  magpie: Magpie,
  mate: Magpie? = none,
  suspicion: Suspicion = 0,
  mismatched: Size = 0,
  spotted: Size = 0,
}

pub fn Moment.birds(self) -> List<Magpie> {
  if @mate is some(mate) { [@magpie, mate] } else { [@magpie] }
}

pub fn Moment.gazes(self) -> List<Gaze> { @birds().map(bird => bird.gaze()) }

// The bird that would pounce. That's the first, unless only its mate spotted skin.
pub fn Moment.spotter(self) -> Magpie {
  if @mate is some(mate) and mate.is_alarmed and not @magpie.is_alarmed { mate } else { @magpie }
}

pub fn Moment.is_watched(self) -> Bool {
  @magpie.activity == :watching or (@mate is some(mate) and mate.activity == :watching)
}

// The lookout's countdown: the ticks until the birds' watch begins, or in one, until it ends. It
// leaves out any lingering that hasn't begun.
pub fn Moment.ticks_to_change(self, on: Blanket) -> Int {
  mate = @mate else return @magpie.ticks_to_change(on)

  // The mate is the last to look away, even if the first lingers.
  if mate.activity == :watching { return mate.ticks_to_change(on) }

  // The first is the one to look up, and the watch then lasts until its mate's is over too.
  @magpie.ticks_to_change(on) + (if @magpie.activity == :watching { Role.mate.lag } else { 0 })
}

pub spec fn is_in_sight(moment: Moment, patch: Patch, on: Blanket) -> Bool {
  moment.magpie.gaze().can_see(patch.place.in_mm(), on)
    or (moment.mate is some(mate) and mate.gaze().can_see(patch.place.in_mm(), on))
}

pub spec fn are_alarmed_by_own_sight(moment: Moment, patches: [Patch], on: Blanket) -> Bool {
  moment.magpie.is_alarmed == spots_skin(moment.magpie, patches, on)
    and if moment.mate is some(mate) { mate.is_alarmed == spots_skin(mate, patches, on) }
}

pub spec fn follows_from(before: Moment, after: Moment) -> Bool {
  after.suspicion
    == if after.spotted > 0 {
      min(before.suspicion + after.spotted, pounce_at)
    } else {
      max(before.suspicion - sight.calming_a_tick, 0)
    }
}

// The moment a tick later, once the chameleon has moved to this pose.
pub fn next_moment(
  before: Moment,
  on: Blanket,
  pose: Pose,
  pace: Stride,
  patches: [Patch],
) -> Moment {
  claim result.spotted == patches.count(patch => {
    patch.shown != patch.beneath and is_in_sight(result, patch, on)
  })

  claim if result.spotted > 0 { spots_skin(result.spotter(), patches, on) }
  claim are_alarmed_by_own_sight(result, patches, on)

  claim both_count_down(before, result, on.number)
  claim every tick: Int {
    if keeps_time(before, on.number, tick) { keeps_time(result, on.number, tick + 1) }
  }

  (here, velocity) = (pose.place.in_mm(), pace.velocity.in_mm())
  moved = Moment {
    magpie: before.magpie.after_move_and_look(on, here, velocity, patches),
    mate: before.mate.map(mate => mate.after_move_and_look(on, here, velocity, patches)),
  }

  prove every tick: Int {
    if keeps_time(before, on.number, tick) { keeps_time(moved, on.number, tick + 1) }
  } by {
    beat.stays_on_beat(before.magpie, moved.magpie, on.number, tick)
    if before.mate is some(earlier) and moved.mate is some(mate) {
      beat.stays_on_beat(earlier, mate, on.number, tick)
    }
  }

  var suspicion: Suspicion = before.suspicion
  spotted = sight.look(edit suspicion, moved.gazes(), patches, on)
  Moment { ..moved, suspicion, mismatched: patches.count(it => it.is_mismatched()), spotted }
}
