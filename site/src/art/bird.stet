// Draws a magpie from above, facing along x.
import browser
import math { pi }
import ./shapes { Pen, disc, fill, oval, placed, stroke, trace }
import ../rules/magpie { Magpie, Role }
import ../rules/units { Vector }

const black = "#14161d"
const white = "#fbfaf5"
const neck = Vector { x: 30.0 }

table wing_color(role: Role) -> Str {
  :first => "#24509c"
  :mate  => "#b565e8"
}

pub fn draw_magpie(pen: Pen, bird: Magpie) {
  lift = if bird.activity == :flying { (pi * bird.progress()).sin() } else { 0.0 }
  placed(pen, bird.place() + Vector { x: 9.0, y: 12.0 } * (1.0 + 6.0 * lift), bird.facing, () => {
    oval(pen, -30.0, 0.0, 62.0, 30.0 + 40.0 * lift, "rgb(0 0 0 / 0.25)")
    oval(pen, -135.0, 0.0, 44.0, 11.0, "rgb(0 0 0 / 0.25)")
  })

  placed(pen, bird.place(), bird.facing, () => {
    pen.scale(1.0 + 0.35 * lift, 1.0 + 0.35 * lift)
    pen.translate(-22, 0)
    draw_tail(pen, if bird.is_alarmed { 1.0 } else { lift })
    oval(pen, -8.0, 0.0, 52.0, 29.0, black)
    for side in [-1.0, 1.0] {
      if lift > 0.0 { draw_open_wing(pen, bird, side) } else { draw_folded_wing(pen, bird, side) }
    }

    if bird.role == :mate { draw_ruff(pen) }
    placed(pen, neck, preening_turn(bird), () => {
      pen.translate(-neck.x, 0)
      draw_head(pen, bird)
    })
  })
}

// The tail fans out in flight, and in alarm.
fn draw_tail(pen: Pen, fan: F64) {
  for (feather, length, color) in [
    (2.0, 40.0, "#3a2f7d"), (1.0, 54.0, "#1b5f86"), (0.2, 66.0, "#188068"),
  ] {
    for side in [-1.0, 1.0] {
      placed(pen, Vector { x: -40.0 }, side * feather * (0.05 + 0.13 * fan), () => {
        oval(pen, -length, 0.0, length, 7.5, color)
        stroke(pen, black, 1.5)
      })
    }
  }
}

fn draw_folded_wing(pen: Pen, bird: Magpie, side: F64) {
  oval(pen, -46.0, 16.0 * side, 32.0, 7.0, black, turn: 0.26 * side)
  oval(pen, -20.0, 21.0 * side, 38.0, 11.5, wing_color(bird.role), turn: 0.17 * side)
  stroke(pen, black, 2.0)
  oval(pen, 0.0, 16.0 * side, 26.0, 8.5, white, turn: 0.16 * side)
}

fn draw_open_wing(pen: Pen, bird: Magpie, side: F64) {
  pen.save()
  pen.scale(1, side * (0.75 + 0.25 * (F64(bird.ticks) / 3.0).sin()))
  for feather in 0..8 {
    placed(pen, Vector { x: 6.0, y: 34.0 }, 1.3 + 0.17 * F64(feather), () => {
      oval(pen, 52.0 - 2.0 * F64(feather), 0.0, 42.0, 7.5, white)
      stroke(pen, black, 3.0)
    })
  }

  oval(pen, -6.0, 42.0, 30.0, 34.0, wing_color(bird.role))
  stroke(pen, black, 2.5)
  oval(pen, 0.0, 17.0, 24.0, 8.0, white)
  pen.restore()
}

// This tells the mate from the first by its shape, as well as by its color.
fn draw_ruff(pen: Pen) {
  for feather in -4..=4 {
    placed(pen, neck + Vector { x: 8.0 }, pi + 0.42 * F64(feather), () => {
      oval(pen, 22.0, 0.0, 14.0, 6.0, white)
      stroke(pen, black, 1.5)
    })
  }
}

// A preening bird turns its head round to a wing, and brings it back just before it looks up.
fn preening_turn(bird: Magpie) -> F64 {
  if bird.activity != :preening { return 0.0 }
  share = min(F64(min(bird.ticks, bird.duration - bird.ticks)) / 20.0, 1.0)
  share * (2.1 + 0.18 * (F64(bird.ticks) / 4.5).sin())
}

// While it pecks, the head bobs and the beak points down, which makes it look short.
fn draw_head(pen: Pen, bird: Magpie) {
  dip = if bird.activity == :pecking {
    0.5 + 0.5 * (F64(bird.ticks) / 4.5).sin().abs()
  } else {
    0.0
  }

  x = 42.0 + 10.0 * dip
  trace(pen, [
    Vector { x: x + 12.0, y: -7.5 },
    Vector { x: x + 48.0 - 22.0 * dip },
    Vector { x: x + 12.0, y: 7.5 },
  ])
  fill(pen, "#454a57")
  stroke(pen, black, 1.5)
  oval(pen, x, 0.0, 22.0 - 3.0 * dip, 18.5 - 2.0 * dip, black)
  oval(pen, x - 3.0, -3.0, 11.0, 7.0, "#2b3042")
  if bird.activity is :pecking | :preening { return }
  for side in [-1.0, 1.0] {
    disc(
      pen,
      Vector { x: x + 8.0, y: 12.0 * side },
      5.5,
      if bird.is_alarmed { "#ff6b57" } else { white },
    )
    disc(pen, Vector { x: x + 10.0, y: 11.5 * side }, 2.9, "#000")
  }
}
