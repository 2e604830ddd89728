// Draws the ring, which is where the chameleon will be in two seconds. It holds a swatch of the
// cloth that's under the chameleon now, so on a cruising stride the two patterns line up.
import browser
import ./camera { Area }
import ./shapes { Pen, circle, disc, placed, stroke, trace }
import ./plaid { draw_blanket }
import ../rules/game { Game }
import ../rules/stride { Repeats }
import ../rules/units { Vector, delay }

const radius = 50.0
const in_step = "#b8f56a"
const out_of_step = "#fffaf0"
const outline = "rgb(15 18 12 / 0.75)"

// A mouse carries a second ring, for trying a stride by eye before taking it.
pub fn draw_swatches(pen: Pen, game: Game, hover: Vector?, twill: CanvasPattern) {
  if trial_reach(game, hover) is some(reach) { draw_swatch(pen, game, reach, twill) }
  if not game.stride.is_still() { draw_swatch(pen, game, game.stride.reach(), twill) }
}

fn trial_reach(game: Game, hover: Vector?) -> Vector? {
  reach = try hover
  if reach.distance_to(game.stride.reach()) < radius { none } else { reach }
}

fn draw_swatch(pen: Pen, game: Game, reach: Vector, twill: CanvasPattern) {
  (here, corner) = (game.pose().place.in_mm(), Vector { x: radius, y: radius })
  placed(pen, reach, 0.0, () => {
    pen.begin_path()
    circle(pen, here, radius)
    pen.clip()
    draw_blanket(pen, game.blanket, Area { low: here - corner, high: here + corner }, twill)
  })
}

pub fn draw_ring(pen: Pen, game: Game, hover: Vector?) {
  here = game.pose().place.in_mm()
  if trial_reach(game, hover) is some(reach) {
    pen.begin_path()
    circle(pen, here + reach, radius)
    stroke(pen, outline, 5.0, dashes: [7.0, 10.5])
    stroke(pen, out_of_step, 2.5, dashes: [7.0, 10.5])
  }

  if not game.stride.is_still() {
    draw_rim(
      pen,
      here,
      game.stride.reach(),
      if game.stride.repeats is none { out_of_step } else { in_step },
    )
  }

  for cruise in game.found {
    if cruise.panel_number == game.panel_number() and cruise.repeats != game.stride.repeats {
      draw_bookmark(pen, here + reach_of(cruise.repeats, game))
    }
  }

  if game.shows_hint() and game.stride.repeats is none {
    draw_hint(pen, here + reach_of(Repeats { along: 2, across: 0 }, game), F64(game.ticks()))
  }
}

fn reach_of(repeats: Repeats, game: Game) -> Vector {
  game.panel().velocity_for(repeats.along, repeats.across).in_mm() * F64(delay)
}

fn draw_rim(pen: Pen, here: Vector, reach: Vector, color: Str) {
  pen.begin_path()
  circle(pen, here + reach, radius)
  stroke(pen, outline, 8.0)
  stroke(pen, color, 4.0)

  // A dotted line leads from just past the nose to the ring.
  if reach.length() < 110.0 + radius { return }
  trace(pen, [here + reach.limited_to(110.0), here + reach - reach.limited_to(radius)])
  stroke(pen, outline, 7.0, dashes: [0.1, 12.0])
  stroke(pen, color, 4.0, dashes: [0.1, 12.0])
}

// A stride that has been found is marked, so that it's easy to go back to.
fn draw_bookmark(pen: Pen, place: Vector) {
  disc(pen, place, 10.0, outline)
  disc(pen, place, 7.0, in_step)
}

fn draw_hint(pen: Pen, place: Vector, ticks: F64) {
  pulse = (ticks / 70.0).floor_mod(1.0)
  pen.begin_path()
  circle(pen, place, 12.0 + 26.0 * pulse)
  stroke(pen, "rgb(255 255 255 / {1.0 - pulse})", 4.0)
  disc(pen, place, 12.0, outline)
  disc(pen, place, 8.5, out_of_step)
}
