// Draws the blanket's cloth.
import browser
import ./camera { Area }
import ./shapes { Pen, css, placed, scatter, stroke, trace }
import ../rules/blanket { Blanket, half_width }
import ../rules/cloth { Cloth, Panel }
import ../rules/tartan { Crossing, Tartan }
import ../rules/units { Vector }

// The faint diagonal ribs of the weave, as a tile to lay over the colors.
pub fn make_twill(pen: Pen) -> CanvasPattern {
  tile = OffscreenCanvas(24, 24)
  needle = tile.get_context("2d") else panic("the page has a canvas, so it can make another")
  needle.line_width = 5
  for rib in 0..=4 {
    needle.stroke_style = if rib % 2 == 0 { "rgb(0 0 0 / 0.09)" } else { "rgb(255 255 255 / 0.06)" }
    needle.begin_path()
    needle.move_to(12 * rib + 6, -6)
    needle.line_to(12 * rib - 30, 30)
    needle.stroke()
  }

  twill = pen.create_pattern(tile, "repeat") else panic("the tile has been drawn")
  twill.set_transform(a: 0.25, d: 0.25)
  twill
}

pub fn draw_blanket(pen: Pen, on: Blanket, area: Area, twill: CanvasPattern) {
  pen.fill_style = "rgb(10 25 10 / 0.35)"
  pen.fill_rect(-4, -half_width - 3.0, on.length + 16.0, 2.0 * half_width + 18.0)
  panels = on.cloth.panels
  if area.low.x < 0.0 { draw_fringe(pen, panels[0].tartan) }
  for index, panel in panels {
    ending = if index + 1 < panels.size {
      edge_of(panels[index + 1])
    } else {
      edge_across(on.length, 0.0)
    }

    (left, right) = edge_of(panel)
    if min(left.x, right.x) > area.high.x or max(ending.0.x, ending.1.x) < area.low.x { continue }

    pen.save()
    trace(pen, [left, ending.0, ending.1, right])
    pen.clip()
    draw_weave(pen, panel, area, twill)
    pen.restore()
  }

  for panel in panels { draw_join(pen, panel) }
}

// A strip with a piece of each panel, for choosing a blanket by. The sizes are in pixels.
pub fn draw_sample(pen: Pen, cloth: Cloth, width: F64, height: F64) {
  piece = Vector { x: width / F64(cloth.panels.size), y: height } * 3.0
  twill = make_twill(pen)
  for index, panel in cloth.panels {
    pen.save()
    pen.scale(1.0 / 3.0, 1.0 / 3.0)
    pen.translate(piece.x * F64(index), 0)
    pen.begin_path()
    pen.rect(0, 0, piece.x, piece.y)
    pen.clip()
    draw_weave(pen, panel, Area { low: Vector {}, high: piece }, twill)
    pen.restore()
  }
}

fn edge_of(panel: Panel) -> (Vector, Vector) {
  edge_across(F64(panel.start), F64(panel.lean) / 3.0)
}

fn edge_across(x: F64, slope: F64) -> (Vector, Vector) {
  (
    Vector { x: x - slope * half_width, y: -half_width },
    Vector { x: x + slope * half_width, y: half_width },
  )
}

// Covers at least this area with a panel's tartan. The weft is laid over the warp at half strength,
// which mixes them just as the rules do.
fn draw_weave(pen: Pen, panel: Panel, area: Area, twill: CanvasPattern) {
  warp = Vector { x: F64(panel.grain.cosine), y: F64(panel.grain.sine) } / 5.0
  corners = [
    area.low,
    area.high,
    Vector { ..area.low, y: area.high.y },
    Vector { ..area.high, y: area.low.y },
  ]
  (along, across) = (extent(corners, warp), extent(corners, warp.turned_right()))
  placed(pen, Vector {}, warp.angle(), () => {
    // Each stripe of the warp runs a little under the next, so no hairline shows between them.
    each_stripe(pen, panel.tartan, along, (at, width) => {
      pen.fill_rect(at, across.0, width + 2.0, across.1 - across.0)
    })

    pen.global_alpha = 0.5
    each_stripe(pen, panel.tartan, across, (at, width) => {
      pen.fill_rect(along.0, at, along.1 - along.0, width)
    })

    pen.global_alpha = 1
    pen.fill_style = twill
    pen.fill_rect(along.0, across.0, along.1 - along.0, across.1 - across.0)
  })
}

fn extent(corners: [Vector], direction: Vector) -> (F64, F64) {
  distances = corners.map(corner => corner.dot(direction))
  (distances.min() else 0.0, distances.max() else 0.0)
}

// Sets the pen to each stripe's color in turn, and calls `draw` with its start and its width.
fn each_stripe(pen: Pen, tartan: Tartan, span: (F64, F64), draw: fn(F64, F64)) {
  var at = (span.0 / F64(tartan.repeat())).floor() * F64(tartan.repeat())
  while at < span.1 {
    for stripe in tartan.stripes {
      pen.fill_style = css(stripe.color)
      draw(at, F64(stripe.width))
      at += F64(stripe.width)
    }
  }
}

// The loose ends of the threads, at the end where the chameleon starts.
fn draw_fringe(pen: Pen, of: Tartan) {
  for thread in -447..450 by 7 {
    y = F64(thread)
    pen.begin_path()
    pen.move_to(2, y)
    pen.quadratic_curve_to(
      -24,
      y,
      -40.0 - 12.0 * scatter(thread, 1),
      y - 7.0 + 14.0 * scatter(thread, 2),
    )
    stroke(pen, css(of.color_at(Crossing { warp: thread, weft: thread })), 3.6)
  }
}

fn draw_join(pen: Pen, panel: Panel) {
  (left, right) = edge_of(panel)
  match panel.join {
    :hem => return
    :seam => {
      trace(pen, [left, right])
      stroke(pen, "rgb(0 0 0 / 0.22)", 12.0)
      stroke(pen, "rgb(0 0 0 / 0.6)", 2.5)
      for side in [-9.0, 9.0] {
        trace(pen, [left + Vector { x: side }, right + Vector { x: side }])
        stroke(pen, "#fbf1d8", 2.2, dashes: [11.0, 9.0])
      }
    }
    :fold => placed(pen, (left + right) / 2.0, (right - left).angle(), () => {
      draw_crease(pen, left.distance_to(right))
    })
  }
}

// A ridge that's lit on one side, and casts a shadow on the other.
fn draw_crease(pen: Pen, length: F64) {
  light = pen.create_linear_gradient(0, 50, 0, -50)
  light.add_color_stop(0, "rgb(255 255 255 / 0)")
  light.add_color_stop(0.38, "rgb(255 255 255 / 0.3)")
  light.add_color_stop(0.49, "rgb(255 255 255 / 0.05)")
  light.add_color_stop(0.5, "rgb(0 0 0 / 0.7)")
  light.add_color_stop(0.68, "rgb(0 0 0 / 0.2)")
  light.add_color_stop(1, "rgb(0 0 0 / 0)")
  pen.fill_style = light
  pen.fill_rect(-length / 2.0, -50, length, 100)
}
