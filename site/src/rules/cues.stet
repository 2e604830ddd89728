// The moments in a crossing that deserve a sound.
import ./game { Game, Outcome }
import ./stride { Repeats }

// The magpie chatters again only after seeing nothing for this many ticks.
const quiet_ticks = 45

pub type Cue = click | vanish | gulp | look_up | chatter | home | caught

// The little of a game that's needed to tell what has changed.
pub data Signs {
  repeats: Repeats?,
  is_cruising: Bool,
  meals: Size,
  is_watched: Bool,
  is_spotted: Bool,
  outcome: Outcome,
}

pub fn Signs.new(game: Game) -> Signs {
  Signs {
    repeats: game.stride.repeats,
    is_cruising: game.cruise() is not none,
    meals: game.meals.size,
    is_watched: game.now().is_watched(),
    is_spotted: game.moments[max(game.ticks() - quiet_ticks, 0)..].any(
      moment => moment.spotted > 0
    ),
    outcome: game.outcome,
  }
}

pub fn between(before: Signs, after: Signs) -> List<Cue> {
  Cue.all.filter(cue => match cue {
    :click => after.repeats is not none and after.repeats != before.repeats
    :vanish => after.is_cruising and not before.is_cruising
    :gulp => after.meals > before.meals
    :look_up => after.is_watched and not before.is_watched
    :chatter => after.is_spotted and not before.is_spotted
    :home => after.outcome == :home and before.outcome != :home
    :caught => after.outcome == :caught and before.outcome != :caught
  })
}
