// Puts the drawings together.
import browser
import math { pi }
import ./camera { Camera }
import ./chameleon { draw_chameleon }
import ./pen { Pen }
import ./plaid { draw_blanket }
import ./ring { draw_ring }
import ../rules/game { Game }

// Sizes the canvas for the screen, and sets the pen to draw in the blanket's millimeters.
pub fn look_through(pen: Pen, camera: Camera) {
  sharpness = min(window.device_pixel_ratio, 2.0)
  width = (camera.screen.width * sharpness).round().to_int_clamped(1, 16_000)
  height = (camera.screen.height * sharpness).round().to_int_clamped(1, 16_000)
  if pen.canvas.width != width or pen.canvas.height != height {
    pen.canvas.width = width
    pen.canvas.height = height
  }

  pen.reset_transform()
  pen.fill_style = "#35592b"
  pen.fill_rect(0, 0, width, height)
  pen.scale(sharpness, sharpness)
  pen.translate(camera.anchor.x, camera.anchor.y)
  if camera.screen.is_upright() { pen.rotate(-pi / 2.0) }
  pen.scale(camera.scale, camera.scale)
  pen.translate(-camera.focus.x, -camera.focus.y)
  pen.line_cap = :round
  pen.line_join = :round
}

pub fn draw_play(pen: Pen, camera: Camera, game: Game, twill: CanvasPattern) {
  look_through(pen, camera)
  draw_blanket(pen, game.blanket, camera.visible_area(), twill)
  draw_ring(pen, game, twill)
  draw_chameleon(pen, game.pose(), game.patches_at(game.ticks()), game.now().magpie.place())
}
