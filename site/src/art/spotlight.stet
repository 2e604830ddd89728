// Draws what the magpie can see, by shading all that it can't.
import browser
import ./camera { Area }
import ./shapes { Pen, stroke, trace }
import ../rules/blanket { Blanket }
import ../rules/game { Moment }
import ../rules/sight { Gaze, half_angle }
import ../rules/units { Vector }

const rays = 240

// The shade comes on over this many ticks before the magpie looks up, as a warning.
const warning_ticks = 75

pub fn draw_spotlight(pen: Pen, moment: Moment, on: Blanket, area: Area) {
  gaze = moment.magpie.gaze()
  waiting = if gaze.is_watching { 0 } else { moment.magpie.ticks_to_change(on) }
  if waiting >= warning_ticks { return }

  strength = 1.0 - F64(waiting) / F64(warning_ticks)
  outline = field_of_view(gaze, on)
  trace(pen, outline)
  pen.close_path()
  pen.rect(area.low.x, area.low.y, area.high.x - area.low.x, area.high.y - area.low.y)
  pen.fill_style = "rgb(10 14 40 / {0.45 * strength})"
  pen.fill(:evenodd)

  trace(pen, outline)
  pen.close_path()
  if not gaze.is_watching {
    stroke(pen, "rgb(255 244 200 / {strength})", 3.0, dashes: [12.0, 12.0])
  } else {
    stroke(pen, if moment.spotted > 0 { "#ff6b57" } else { "#ffe9a0" }, 4.0)
  }
}

fn field_of_view(gaze: Gaze, on: Blanket) -> List<Vector> {
  [gaze.eye] + List.filled_by(rays + 1, ray => {
    direction = Vector.toward(gaze.facing + half_angle * (2.0 * F64(ray) / F64(rays) - 1.0))
    gaze.eye + direction * light_length(gaze, direction, on)
  })
}

// Every dish is short of the home line, so only a ray that's going toward home can meet the hedge.
fn light_length(gaze: Gaze, direction: Vector, on: Blanket) -> F64 {
  reach = gaze.reach(direction, on.things)
  if direction.x > 0.0 { min(reach, (on.home_line() - gaze.eye.x) / direction.x) } else { reach }
}
