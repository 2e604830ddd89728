// Puts the drawings together.
import browser
import math { pi }
import ./bird { draw_magpie }
import ./camera { Area, Camera }
import ./chameleon { draw_alarm, draw_chameleon, draw_tongue }
import ./garden { draw_hedge, draw_lawn, lawn_color }
import ./shapes { Pen }
import ./plaid { draw_blanket }
import ./ring { draw_ring, draw_swatch }
import ./spotlight { draw_spotlight }
import ./things { draw_fly, draw_thing }
import ../rules/game { Game }

// Sizes the canvas for the screen, and sets the pen to draw in the blanket's millimeters.
pub fn look_through(pen: Pen, camera: Camera) {
  sharpness = min(window.device_pixel_ratio, 2.0)
  width = (camera.screen.width * sharpness).round().to_int_clamped(1, 16_000)
  height = (camera.screen.height * sharpness).round().to_int_clamped(1, 16_000)
  if pen.canvas.width != width or pen.canvas.height != height {
    pen.canvas.width = width
    pen.canvas.height = height
  }

  pen.reset_transform()
  pen.fill_style = lawn_color
  pen.fill_rect(0, 0, width, height)
  pen.scale(sharpness, sharpness)
  pen.translate(camera.anchor.x, camera.anchor.y)
  if camera.screen.is_upright() { pen.rotate(-pi / 2.0) }
  pen.scale(camera.scale, camera.scale)
  pen.translate(-camera.focus.x, -camera.focus.y)
  pen.line_cap = :round
  pen.line_join = :round
}

pub fn draw_play(pen: Pen, camera: Camera, game: Game, twill: CanvasPattern) {
  area = camera.visible_area()
  look_through(pen, camera)
  draw_lawn(pen, game.blanket, area)
  draw_blanket(pen, game.blanket, area, twill)
  draw_swatch(pen, game, twill)
  draw_moment(pen, game, game.ticks(), area)
  draw_ring(pen, game)
}

// Draws all that's on top of the cloth, as it was at this tick.
fn draw_moment(pen: Pen, game: Game, tick: Size, area: Area) {
  (pose, moment) = (game.skin.poses[tick], game.moments[tick])
  for fly in game.blanket.flies {
    if game.meals.all(meal => meal.fly != fly or meal.tick > tick) { draw_fly(pen, fly, F64(tick)) }
  }

  for meal in game.meals { draw_tongue(pen, pose, meal, tick) }
  (patches, gaze) = (game.patches_at(tick), moment.magpie.gaze())
  draw_alarm(pen, patches.filter(patch => gaze.spots(patch, game.blanket.things)))
  draw_chameleon(pen, pose, patches, gaze.eye)
  draw_spotlight(pen, moment, game.blanket, area)
  for thing in game.blanket.things {
    if area.is_near(thing.center, 100.0) { draw_thing(pen, thing) }
  }

  draw_hedge(pen, game.blanket, area)
  draw_magpie(pen, moment.magpie, moment.spotted > 0)
}
