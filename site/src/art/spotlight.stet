// Draws what the birds can see, by shading all that they can't.
import browser
import ./camera { Area }
import ./shapes { Pen, stroke, trace }
import ../rules/blanket { Blanket }
import ../rules/magpie { Magpie }
import ../rules/moment { Moment }
import ../rules/sight { Gaze, half_angle }
import ../rules/units { Vector }

const rays = 240

// The shade comes on over this many ticks before a bird looks up, as a warning.
const warning_ticks = 75

data Light { bird: Magpie, strength: F64, outline: List<Vector> }

pub fn draw_spotlight(pen: Pen, moment: Moment, on: Blanket, area: Area) {
  lights = moment.birds().filter_map(bird => light_of(bird, on))

  // While one bird watches, the other's warning is only an outline, since it can't see there yet.
  lit = lights.filter(light => light.bird.gaze().is_watching == moment.is_watched())
  draw_shade(pen, lit, area)
  for light in lights { draw_rim(pen, light) }
}

fn light_of(bird: Magpie, on: Blanket) -> Light? {
  gaze = bird.gaze()
  waiting = if gaze.is_watching { 0 } else { bird.ticks_to_change(on) }
  if waiting >= warning_ticks { return none }

  strength = 1.0 - F64(waiting) / F64(warning_ticks)
  Light { bird, strength, outline: field_of_view(gaze, on) }
}

// Shades what's outside all of these lights.
fn draw_shade(pen: Pen, lights: [Light], area: Area) {
  first = lights.first() else return
  pen.save()
  for other in lights[1..] {
    trace_outside(pen, other, area)
    pen.clip(:evenodd)
  }

  trace_outside(pen, first, area)
  pen.fill_style = "rgb(10 14 40 / {0.45 * first.strength})"
  pen.fill(:evenodd)
  pen.restore()
}

fn trace_outside(pen: Pen, light: Light, area: Area) {
  trace(pen, light.outline)
  pen.close_path()
  pen.rect(area.low.x, area.low.y, area.high.x - area.low.x, area.high.y - area.low.y)
}

fn draw_rim(pen: Pen, light: Light) {
  (warning, steady) = match light.bird.role {
    :first => ("255 244 200", "#ffe9a0")
    :mate => ("236 205 255", "#dcaaff")
  }

  trace(pen, light.outline)
  pen.close_path()
  if not light.bird.gaze().is_watching {
    stroke(pen, "rgb({warning} / {light.strength})", 3.0, dashes: [12.0, 12.0])
  } else {
    stroke(pen, if light.bird.is_alarmed { "#ff6b57" } else { steady }, 4.0)
  }
}

fn field_of_view(gaze: Gaze, on: Blanket) -> List<Vector> {
  [gaze.eye] + List.filled_by(rays + 1, ray => {
    direction = Vector.toward(gaze.facing + half_angle * (2.0 * F64(ray) / F64(rays) - 1.0))
    gaze.eye + direction * light_length(gaze, direction, on)
  })
}

// Every perch is short of the home line, so only a ray that's going toward home can meet the hedge.
fn light_length(gaze: Gaze, direction: Vector, on: Blanket) -> F64 {
  reach = gaze.reach(direction, on.things)
  if direction.x > 0.0 { min(reach, (on.home_line() - gaze.eye.x) / direction.x) } else { reach }
}
