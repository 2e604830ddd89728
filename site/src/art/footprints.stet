// Draws the trail at the finish. Each step is a bead, which is redder and larger the more it
// showed.
import browser
import ./shapes { Pen, css, disc, stroke, trace }
import ../rules/anatomy
import ../rules/game { Game }
import ../rules/report { Step }
import ../rules/tartan { Color }
import ../rules/units { Vector }

// The legend in style.css has the same colors.
const invisible = Color { red: 92, green: 225, blue: 200 }
const glimpsed = Color { red: 255, green: 236, blue: 130 }
const glaring = Color { red: 255, green: 50, blue: 60 }

pub fn color_for(mismatched: Size) -> Color {
  // A step has the invisible color only if no patch showed, and is red if all of them did.
  claim (result == invisible) == (mismatched == 0)
  claim if mismatched == anatomy.spots.size { result == glaring }

  if mismatched == 0 { return invisible }
  Color {
    red: blend(glimpsed.red, glaring.red, mismatched),
    green: blend(glimpsed.green, glaring.green, mismatched),
    blue: blend(glimpsed.blue, glaring.blue, mismatched),
  }
}

pub proof fn more_showing_is_redder(fewer: Size, more: Size) {
  require 0 < fewer <= more <= anatomy.spots.size
  claim color_for(more).green <= color_for(fewer).green and color_for(more).red == 255
}

fn blend(from: u8, to: u8, mismatched: Size) -> u8 {
  u8(from + (Int(to) - from) * mismatched / anatomy.spots.size)
}

// `scale` is the camera's, since a bead has to be large enough to see however long the blanket is.
pub fn draw_trail(pen: Pen, game: Game, steps: [Step], scale: F64) {
  size = max(9.0, 3.4 / scale)
  for step in steps {
    if step.was_spotted { disc(pen, place_of(step, game), size * 2.5, "#ffffff") }
  }

  trace(pen, steps.map(step => place_of(step, game)))
  stroke(pen, "#12141c", size * 3.6)
  for step in steps {
    share = F64(step.mismatched) / F64(anatomy.spots.size)
    disc(pen, place_of(step, game), size * (1.0 + 0.45 * share), css(color_for(step.mismatched)))
  }
}

fn place_of(step: Step, game: Game) -> Vector { game.skin.poses[step.last].place.in_mm() }
