// Draws the lawn round the blanket, and the hedge that's home.
import browser
import ./camera { Area }
import ./shapes { Pen, disc, fill, placed, scatter, stroke, trace }
import ../rules/blanket { Blanket, half_width }
import ../rules/units { Vector }

pub const lawn_color = "#3d6630"
const tuft_spacing = 64.0
const leaf_colors = ["#1d4423", "#2a5c2b", "#3b7a34", "#57993f"]

pub fn draw_lawn(pen: Pen, on: Blanket, area: Area) {
  // From far off the tufts would be too small to see, and there would be thousands.
  if (area.high.x - area.low.x) * (area.high.y - area.low.y) > 14_000_000.0 { return }

  var daisies = List<Vector>()
  pen.begin_path()
  for column in cell_of(area.low.x) - 1..=cell_of(area.high.x) {
    for row in cell_of(area.low.y) - 1..=cell_of(area.high.y) {
      root = Vector { x: F64(column) + scatter(column, row), y: F64(row) + scatter(row, column) }
        * tuft_spacing
      if 0.0 < root.x < on.length and root.y.abs() < half_width { continue }
      if scatter(column + 7, row) < 0.08 { daisies.push(root) } else { trace_tuft(pen, root) }
    }
  }

  stroke(pen, "#53823d", 2.6)
  for place in daisies { draw_daisy(pen, place) }
}

fn cell_of(distance: F64) -> Int { (distance / tuft_spacing).floor().to_int_clamped() }

fn trace_tuft(pen: Pen, root: Vector) {
  for lean in [-9.0, 1.0, 10.0] {
    pen.move_to(root.x + lean / 3.0, root.y)
    pen.line_to(root.x + lean, root.y - 20.0 + lean.abs() / 2.0)
  }
}

fn draw_daisy(pen: Pen, place: Vector) {
  for petal in 0..7 {
    disc(pen, place + Vector.toward(F64(petal) * 0.9) * 7.0, 3.6, "#f7f4e8")
  }

  disc(pen, place, 4.0, "#f2c744")
}

// The hedge overhangs the blanket's far end, in layers that get lighter toward the top.
pub fn draw_hedge(pen: Pen, on: Blanket, area: Area) {
  if area.high.x < on.length - 260.0 { return }
  for layer, color in leaf_colors {
    for leaf in 0..90 {
      place = Vector {
        x: on.length - 110.0 + 14.0 * F64(layer) + 330.0 * scatter(leaf, layer).pow(1.4),
        y: (F64(leaf) - 44.5) * 12.5,
      }

      placed(pen, place, 2.0 + 2.3 * scatter(leaf, layer + 9), () => draw_leaf(pen, color))
    }
  }
}

fn draw_leaf(pen: Pen, color: Str) {
  pen.begin_path()
  pen.move_to(-45, 0)
  pen.quadratic_curve_to(-15, -44, 55, 0)
  pen.quadratic_curve_to(-15, 44, -45, 0)
  fill(pen, color)
  trace(pen, [Vector { x: -42.0 }, Vector { x: 40.0 }])
  stroke(pen, "rgb(10 35 12 / 0.4)", 1.6)
}
