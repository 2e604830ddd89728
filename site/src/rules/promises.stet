// The brief's two promises, proved of a game that `Game.tick` plays on from any moment at all. A
// claim can't play a tick itself, so these functions do that for it. The page doesn't call them.
import ./advice { advice_for }
import ./anatomy { spots }
import ./body { Pose, after_walking }
import ./cloth { is_delay_later }
import ./game { Game }
import ./obstacles { has_room }
import ./skin { is_repeating }
import ./stride { Repeats, Stride }
import ./units { Point, Vector, delay }

// The skin takes two seconds to catch up, and before that a walking body takes up to one to turn.
const two_seconds = 120
const three_seconds = 180

// Standing still is safe, from two seconds after stopping and for as long as it lasts. Once the
// coach has said "Hidden", there's no wait at all.
pub fn after_standing(start: Game, ticks: Size) -> Game {
  require has_room(start.skin.poses[0].place.in_mm(), start.blanket)
  claim result.ticks() == start.ticks() + ticks or result.outcome != :creeping
  claim if result.ticks() >= start.ticks() + two_seconds {
    all_match(result) and is_unnoticed(result)
  }

  claim if advice_for(start) returns told {
    if told.title == "Hidden" and result.ticks() > start.ticks() {
      all_match(result) and is_unnoticed(result)
    }
  }

  prove Stride.toward(Vector {}, start.panel()).velocity == Point {}
  later = after_holding(start, Vector {}, ticks)

  // Either way, the body is just as it was two seconds ago.
  prove if later.ticks() >= start.ticks() + two_seconds { later.pose() == earlier(later) }
  prove if advice_for(start).title == "Hidden" { later.pose() == earlier(later) }
  prove if later.pose() == earlier(later) { all_match(later) }
  later
}

// So is holding a stride that has clicked, except for the patches that are crossing a join. It
// takes three seconds, or none once the coach has said "Cruising" of that stride.
pub fn after_cruising(start: Game, aim: Vector, ticks: Size) -> Game {
  require Stride.toward(aim, start.panel()).repeats is not none

  spec pace = Stride.toward(aim, start.panel())
  spec is_told = advice_for(start).title == "Cruising" and start.stride == pace
  spec wait = if is_told { 1 } else { three_seconds }
  claim result.ticks() == start.ticks() + ticks or not can_go_on(start, result, pace.velocity)
  claim if result.ticks() >= start.ticks() + wait {
    match_on_panel(result, start.panel_number())
      and if is_all_on_panel(result, start.panel_number()) { is_unnoticed(result) }
  }

  // After three seconds, the coach has stopped saying that the skin only needs time.
  claim if advice_for(result) returns told {
    if result.ticks() >= start.ticks() + three_seconds
        and result.panel_number() == start.panel_number() {
      told != :in_step
    }
  }

  later = after_holding(start, aim, ticks)
  proof if later.ticks() >= start.ticks() + wait and pace.repeats is some(repeats) {
    hides_on_panel(later, start.panel_number(), repeats)
  }

  later
}

spec fn all_match(game: Game) -> Bool {
  every patch in game.patches_at(game.ticks()) { patch.shown == patch.beneath }
}

spec fn match_on_panel(game: Game, number: Size) -> Bool {
  every index, patch in game.patches_at(game.ticks()) {
    if has_stayed_on_panel(game, number, index) { patch.shown == patch.beneath }
  }
}

spec fn is_all_on_panel(game: Game, number: Size) -> Bool {
  every index in 0..spots.size { has_stayed_on_panel(game, number, index) }
}

// Whether a patch is on this panel, and was two seconds ago.
spec fn has_stayed_on_panel(game: Game, number: Size, index: Size) -> Bool {
  index < spots.size
    and game.blanket.cloth.panel_number_at(game.pose().place_of(spots[index])) == number
    and game.blanket.cloth.panel_number_at(earlier(game).place_of(spots[index])) == number
}

spec fn is_unnoticed(game: Game) -> Bool {
  game.now().mismatched == 0 and game.now().spotted == 0 and game.outcome != :caught
}

spec fn earlier(game: Game) -> Pose { game.skin.pose_remembered_at(game.ticks()) }

// A hold ends early if the crossing is over, the middle of the back has reached another panel, or
// something is in the way.
fn can_go_on(start: Game, later: Game, velocity: Point) -> Bool {
  later.outcome == :creeping
    and later.panel_number() == start.panel_number()
    and has_room(later.pose().place.plus(velocity).in_mm(), later.blanket)
}

fn after_holding(start: Game, aim: Vector, ticks: Size) -> Game {
  spec pace = Stride.toward(aim, start.panel()).velocity
  claim identical(result.blanket, start.blanket)
  claim result.ticks() == start.ticks() + ticks or not can_go_on(start, result, pace)
  claim if pace == Point {} { result.pose().place == start.pose().place }
  claim if result.ticks() > start.ticks() and all_match(result) { is_unnoticed(result) }
  claim if result.ticks() > start.ticks() { result.stride == Stride.toward(aim, start.panel()) }
  claim if result.ticks() >= start.ticks() + ticks_to_hide(pace)
      or is_repeating(start.skin.poses, pace) {
    is_repeating(result.skin.poses, pace)
  }

  velocity = Stride.toward(aim, start.panel()).velocity
  var later = copy start
  for held in 0..ticks {
    invariant identical(later.blanket, start.blanket) and later.ticks() == start.ticks() + held
    invariant if held > 0 and all_match(later) { is_unnoticed(later) }
    invariant every since in 0..=held { is_on_course(start, later, velocity, since) }
    invariant if is_repeating(start.skin.poses, velocity) {
      is_repeating(later.skin.poses, velocity)
    }

    if not can_go_on(start, later, velocity) { break }
    spec before = later.skin.poses
    later.tick(aim)
    proof if is_repeating(before, velocity) { skin.keeps_repeating(before, later.pose(), velocity) }
  }

  // The body was on course both now and two seconds ago.
  spec done = later.ticks() - start.ticks()
  prove is_on_course(start, later, velocity, done)
  prove if done >= ticks_to_hide(velocity) { has_come_round(later, velocity) } by {
    prove is_on_course(start, later, velocity, done - delay)
    if velocity == Point {} {
      body.stays_frozen(start.pose().posture, done - delay)
      body.stays_frozen(start.pose().posture, done)
    } else {
      body.comes_round(start.pose().posture, velocity, done - delay)
    }
  }

  later
}

spec fn ticks_to_hide(velocity: Point) -> Int {
  if velocity == Point {} { two_seconds } else { three_seconds }
}

spec fn is_on_course(start: Game, later: Game, velocity: Point, since: Int) -> Bool {
  later.skin.poses.get(start.ticks() + since) is some(pose)
    and pose.posture == after_walking(start.pose().posture, velocity, since)
    and pose.place.x == start.pose().place.x + since * velocity.x
    and pose.place.y == start.pose().place.y + since * velocity.y
}

spec fn has_come_round(game: Game, velocity: Point) -> Bool {
  game.pose().posture == earlier(game).posture
    and is_delay_later(earlier(game).place, velocity, game.pose().place)
}

proof fn hides_on_panel(game: Game, number: Size, repeats: Repeats) {
  spec ground = game.blanket.cloth

  require number < ground.panels.size
  require has_come_round(game, ground.panels[number].velocity_for(repeats.along, repeats.across))

  claim match_on_panel(game, number)
  claim if is_all_on_panel(game, number) { all_match(game) }

  prove every index, patch in game.patches_at(game.ticks()) {
    if has_stayed_on_panel(game, number, index) { patch.shown == patch.beneath }
  } by {
    skin.cruising_is_safe(
      spots[index],
      ground,
      earlier(game),
      game.pose(),
      repeats.along,
      repeats.across,
    )
  }
}
