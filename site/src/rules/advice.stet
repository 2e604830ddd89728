// What to tell the player about how the crossing is going.
import ./anatomy { spots }
import ./cloth { Join, Panel }
import ./game { Game }
import ./magpie { Magpies }
import ./units { specks_per_mm }

// A join is mentioned from this many millimeters away, measured along the blanket's length.
const warning_distance = 420

pub type Tone = calm | safe | wary

pub table Advice | tone: Tone | title: Str {
  hint           | :calm      | "Hidden"
  hidden         | :calm      | "Hidden"
  settling       | :wary      | "Stopping"
  blocked        | :wary      | "Blocked"
  out_of_step    | :wary      | "Out of step"
  in_step        | :calm      | "In step"
  crossing       | :wary      | "Crossing over"
  cruising       | :safe      | "Cruising"
  seam_ahead     | :safe      | "Cruising"
  fold_ahead     | :safe      | "Cruising"
}

// What the coach says after the title. This and `tip_after` have some rows just for two birds,
// since the mate may still be watching while the first pecks.
pub table detail_of(advice: Advice, magpies: Magpies) -> Str {
  :hidden      | :two => "Press where you want to be in two seconds. Set off once both birds look away."
  :hint        | _    => "Press the white dot. It's two whole repeats of the tartan ahead."
  :hidden      | _    => "Press where you want to be in two seconds. Set off while the magpie pecks."
  :settling    | _    => "Your skin needs two seconds to catch up."
  :blocked     | _    => "Something is in the way, and it's spoiling your stride."
  :out_of_step | _    => "Move the ring until the cloth inside it lines up with the rest."
  :in_step     | _    => "Hold this stride while your skin catches up."
  :crossing    | _    => "You'll show until all of you is two seconds clear of the join."
  :cruising    | _    => "You're invisible, even in plain sight."
  :seam_ahead  | _    => "There's a seam ahead, with a new speed past it. Cross it unwatched."
  :fold_ahead  | _    => "There's a fold ahead, with new headings past it. Cross it unwatched."
}

// What to do differently, given how things stood when the chameleon was caught.
pub table tip_after(last: Advice, magpies: Magpies) -> Str {
  :out_of_step | :two => "You were out of step. Hunt for a stride while neither bird watches, and if you can't find one, stop two seconds before the first looks up."
  :crossing    | :two => "A seam or a fold shows until your tail is two seconds past it. Wait just short of one, and cross as the mate looks away."
  :out_of_step | _    => "You were out of step. Hunt for a stride while the magpie pecks, and if you can't find one, stop two seconds before it looks up."
  :blocked     | _    => "Brushing against something spoils a stride. A slanting one can take you round it."
  :crossing    | _    => "A seam or a fold shows until your tail is two seconds past it. Wait just short of one, and cross as the magpie looks away."
  :settling    | _    => "Stopping shows for two seconds too. If you're cruising when the magpie looks up, keep going."
  else                => "You had the right stride, but your skin hadn't caught up. Any change shows for two or three seconds, even a brush against the picnic."
}

// How far toward home a panel's join is from a place, in thirds of a speck.
spec fn gap_to_join(panel: Panel, x: Int, y: Int) -> Int {
  3 * panel.start * specks_per_mm + panel.lean * y - 3 * x
}

// Whether the middle of the back is within 420 mm of a panel's join, and the stride narrows that.
spec fn is_nearing(game: Game, panel: Panel) -> Bool {
  (here, pace) = (game.pose().place, game.stride.velocity)
  gap = gap_to_join(panel, here.x, here.y)
  next_gap = gap_to_join(panel, here.x + pace.x, here.y + pace.y)
  panel.join != :hem
    and gap.abs() <= 3 * 420 * specks_per_mm
    and ((gap > 0 and next_gap < gap) or (gap < 0 and next_gap > gap))
}

pub fn advice_for(game: Game) -> Advice {
  // The player is never told that they're safe while a patch is showing.
  claim if game.now().mismatched > 0 {
    result is not :hint | :hidden | :cruising | :seam_ahead | :fold_ahead
      and result.title != "Hidden"
      and result.title != "Cruising"
      and result.tone != :safe
  }

  // A cruise has a warning just when it's nearing a join, whichever way it's going.
  spec panels = game.blanket.cloth.panels
  claim if result.title == "Cruising" {
    (result is :seam_ahead | :fold_ahead) == any panel in panels { is_nearing(game, panel) }
  }

  // The warning names that join's kind.
  claim if result is :seam_ahead | :fold_ahead {
    any panel in panels {
      is_nearing(game, panel) and (panel.join == :seam) == (result == :seam_ahead)
    }
  }

  if game.stride.is_still() {
    has_settled = game.skin.has_caught_up(game.stride.velocity)
    if game.now().mismatched > 0 or not has_settled { return :settling }
    return if game.shows_hint() { :hint } else { :hidden }
  }

  if game.is_blocked() { return :blocked }
  if game.stride.repeats is none { return :out_of_step }
  if game.cruise() is none {
    return if is_astride_a_join(game) { :crossing } else { :in_step }
  }

  match join_ahead(game) {
    some(:seam) => :seam_ahead
    some(:fold) => :fold_ahead
    else => :cruising
  }
}

// Whether any patch is off the panel that's underfoot, or was two seconds ago.
fn is_astride_a_join(game: Game) -> Bool {
  (earlier, cloth) = (game.skin.pose_remembered_at(game.ticks()), game.blanket.cloth)
  (now, underfoot) = (game.pose(), game.panel_number())
  spots.any(spot => {
    cloth.panel_number_at(now.place_of(spot)) != underfoot
      or cloth.panel_number_at(earlier.place_of(spot)) != underfoot
  })
}

// Joins are too far apart for two to be in range at once.
fn join_ahead(game: Game) -> Join? {
  (here, velocity) = (game.pose().place, game.stride.velocity)
  panels = game.blanket.cloth.panels
  panels.first_where(panel => panel.is_join_ahead(here, velocity, warning_distance))?.join
}
