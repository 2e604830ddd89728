// Draws the picnic and the flies.
import browser
import math { tau }
import ./shapes { Pen, circle, disc, oval, placed, scatter, stroke, trace }
import ../rules/picnic { Thing }
import ../rules/units { Vector }

const middle = Vector {}

pub fn draw_thing(pen: Pen, thing: Thing) {
  radius = thing.kind.radius
  height = if thing.kind.is_tall { 14.0 } else { 4.0 }
  disc(pen, thing.center + Vector { x: 0.75, y: 1.0 } * height, radius + 1.0, "rgb(0 0 0 / 0.35)")
  placed(pen, thing.center, thing.center.x, () => match thing.kind {
    :teapot => draw_teapot(pen, radius)
    :melon => draw_melon(pen, radius)
    :hat => draw_hat(pen, radius)
    :pie => draw_pie(pen, radius)
    :berries => draw_berries(pen, radius)
    :cake => draw_cake(pen, radius)
  })

  if thing.kind.is_tall { draw_roundness(pen, thing.center, radius) }
}

fn draw_roundness(pen: Pen, center: Vector, radius: F64) {
  (x, y) = (center.x, center.y)
  light = pen.create_radial_gradient(x - 18.0, y - 22.0, 2, x, y, radius)
  light.add_color_stop(0, "rgb(255 255 255 / 0.35)")
  light.add_color_stop(0.5, "rgb(128 128 128 / 0)")
  light.add_color_stop(1, "rgb(0 0 0 / 0.32)")
  pen.begin_path()
  circle(pen, center, radius)
  pen.fill_style = light
  pen.fill()
}

// Calls `draw` this many times, turning a little further each time.
fn all_round(pen: Pen, count: Int, draw: fn()) {
  for index in 0..count { placed(pen, middle, tau * F64(index) / F64(count), draw) }
}

fn draw_teapot(pen: Pen, radius: F64) {
  for (from, to, width) in [
    (radius - 5.0, radius + 22.0, 15.0),
    (5.0 - radius, -radius - 18.0, 10.0),
  ] {
    trace(pen, [Vector { x: from }, Vector { x: to }])
    stroke(pen, "#51606f", width + 2.5)
    stroke(pen, "#e4ebf0", width)
  }

  disc(pen, Vector { x: radius + 22.0 }, 4.0, "#4a2c17")
  disc(pen, middle, radius, "#f4f7f8")
  all_round(pen, 12, () => oval(pen, 43.0, 0.0, 7.0, 3.5, "#2f5fae", turn: 0.7))
  disc(pen, middle, 29.0, "#ffffff")
  stroke(pen, "#2f5fae", 3.0)
  disc(pen, middle, 9.0, "#2f5fae")
}

fn draw_melon(pen: Pen, radius: F64) {
  disc(pen, middle, radius, "#8cc264")
  all_round(pen, 11, () => oval(pen, radius * 0.55, 0.0, radius * 0.45, 6.5, "#27602f", turn: 0.12))
  disc(pen, middle, 5.5, "#7a5a2b")
}

fn draw_hat(pen: Pen, radius: F64) {
  for ring in 0..5 {
    disc(pen, middle, radius - 5.5 * F64(ring), "#efd28c")
    stroke(pen, "#c39f55", 1.0)
  }

  disc(pen, middle, 39.0, "#27324d")
  oval(pen, 48.0, 7.0, 15.0, 4.5, "#27324d", turn: 0.4)
  oval(pen, 48.0, -7.0, 15.0, 4.5, "#27324d", turn: -0.4)
  for ring in 0..5 {
    disc(pen, middle, 32.0 - 6.5 * F64(ring), "#f7e0a4")
    stroke(pen, "#cfad66", 1.0)
  }
}

fn draw_plate(pen: Pen, radius: F64) {
  disc(pen, middle, radius, "#fbf8f0")
  disc(pen, middle, radius - 4.0, "#fbf8f0")
  stroke(pen, "#7ea0c9", 1.5)
}

fn draw_pie(pen: Pen, radius: F64) {
  draw_plate(pen, radius)
  disc(pen, middle, 43.0, "#7c1630")
  all_round(pen, 2, () => {
    for (offset, half) in [(9.0, 40.0), (27.0, 31.0)] {
      trace(pen, [Vector { x: offset, y: -half }, Vector { x: offset, y: half }])
      stroke(pen, "#d99d4e", 8.0)
      trace(pen, [Vector { x: -half, y: offset }, Vector { x: half, y: offset }])
      stroke(pen, "#e8b569", 8.0)
    }
  })

  all_round(pen, 24, () => disc(pen, Vector { x: 43.0 }, 6.3, "#dfa656"))
}

fn draw_berries(pen: Pen, radius: F64) {
  draw_plate(pen, radius)
  for berry in 0..26 {
    place = Vector.toward(2.4 * F64(berry)) * (7.4 * F64(berry).sqrt())
    disc(pen, place, 7.5, if scatter(berry, 3) < 0.45 { "#d12f4b" } else { "#34386f" })
    disc(pen, place - Vector { x: 2.0, y: 2.0 }, 1.7, "rgb(255 255 255 / 0.5)")
  }
}

fn draw_cake(pen: Pen, radius: F64) {
  draw_plate(pen, radius)
  disc(pen, middle, 46.0, "#f3b3c3")
  stroke(pen, "#c98a56", 2.5)
  all_round(pen, 8, () => {
    disc(pen, Vector { x: 33.0 }, 8.5, "#fffaf0")
    disc(pen, Vector { x: 33.0 }, 4.2, "#c31f3c")
  })
}

pub fn draw_fly(pen: Pen, place: Vector, ticks: F64) {
  disc(pen, place, 27.0, "rgb(255 250 225 / 0.6)")
  placed(pen, place, place.x + (ticks / 40.0 + place.y).sin(), () => {
    spread = 0.5 + 0.14 * (ticks / 2.5).sin()
    oval(pen, -2.0, 0.0, 12.0, 7.0, "#16323a")
    for side in [-1.0, 1.0] {
      oval(pen, -8.0, 8.0 * side, 13.0, 5.5, "rgb(225 243 255 / 0.85)", turn: -spread * side)
      stroke(pen, "#3e5560", 0.9)
      disc(pen, Vector { x: 11.0, y: 3.4 * side }, 4.0, "#b3261e")
    }
  })
}
