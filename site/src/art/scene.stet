// Puts the drawings together.
import browser
import math { pi }
import ./bird { draw_magpie }
import ./camera { Area, Camera }
import ./chameleon { draw_alarm, draw_chameleon, draw_tongue }
import ./footprints { draw_trail }
import ./garden { draw_hedge, draw_lawn, lawn_color }
import ./shapes { Pen, circle, stroke }
import ./plaid { draw_blanket }
import ./ring { draw_ring, draw_swatches }
import ./spotlight { draw_spotlight }
import ./things { draw_fly, draw_thing }
import ../rules/blanket { half_width }
import ../rules/game { Game }
import ../rules/magpie { Magpie }
import ../rules/report { Step }
import ../rules/units { Vector }

// Sizes the canvas for the screen, and sets the pen to draw in the blanket's millimeters.
fn look_through(pen: Pen, camera: Camera) {
  sharpness = min(window.device_pixel_ratio, 2.0)
  width = (camera.screen.width * sharpness).round().to_int_clamped(1, 16_000)
  height = (camera.screen.height * sharpness).round().to_int_clamped(1, 16_000)
  if pen.canvas.width != width or pen.canvas.height != height {
    pen.canvas.width = width
    pen.canvas.height = height
  }

  pen.reset_transform()
  pen.fill_style = lawn_color
  pen.fill_rect(0, 0, width, height)
  pen.scale(sharpness, sharpness)
  pen.translate(camera.anchor.x, camera.anchor.y)
  if camera.screen.is_upright() { pen.rotate(-pi / 2.0) }
  pen.scale(camera.scale, camera.scale)
  pen.translate(-camera.focus.x, -camera.focus.y)
  pen.line_cap = :round
  pen.line_join = :round
}

pub fn draw_play(pen: Pen, camera: Camera, game: Game, hover: Vector?, twill: CanvasPattern) {
  draw_ground(pen, camera, game, twill)
  draw_swatches(pen, game, hover, twill)
  draw_moment(pen, game, game.ticks(), camera.visible_area())
  for bird in game.now().birds() { draw_magpie(pen, bird) }
  draw_ring(pen, game, hover)
}

pub fn draw_ending(pen: Pen, camera: Camera, game: Game, share: F64, twill: CanvasPattern) {
  draw_ground(pen, camera, game, twill)
  draw_moment(pen, game, game.ticks(), camera.visible_area())
  for bird in birds_at_end(game, share) { draw_magpie(pen, bird) }
}

// As `share` goes from 0 to 1, a bird that has caught the chameleon swoops on it, over the other.
pub fn birds_at_end(game: Game, share: F64) -> List<Magpie> {
  birds = game.now().birds()
  if game.outcome == :home {
    return birds.map(bird => Magpie { ..bird, is_alarmed: false })
  }

  (bird, prey) = (game.now().spotter(), game.pose().place.in_mm())
  swoop = Magpie {
    ..bird,
    activity: :flying,
    ticks: (share * 70.0).to_int_clamped(0, 60),
    duration: 60,
    last_perch: bird.perch,
    perch: prey + (bird.perch - prey).limited_to(90.0),
  }

  birds.filter(other => other.role != bird.role) + [swoop]
}

// The whole trail, over the scene as it was at one tick.
pub fn draw_finish(
  pen: Pen,
  camera: Camera,
  game: Game,
  steps: [Step],
  tick: Size,
  twill: CanvasPattern,
) {
  (area, moment) = (camera.visible_area(), game.moments[tick])
  draw_ground(pen, camera, game, twill)
  draw_moment(pen, game, tick, area)
  pen.fill_style = "rgb(10 14 30 / 0.25)"
  pen.fill_rect(area.low.x, area.low.y, area.high.x - area.low.x, area.high.y - area.low.y)
  for bird in moment.birds() { draw_magpie(pen, bird) }
  if tick == game.ticks() { return draw_trail(pen, game, steps, camera.scale) }

  // During a replay the trail has a gap in it, so that it doesn't cover the chameleon.
  pen.save()
  pen.begin_path()
  circle(pen, game.skin.poses[tick].place.in_mm(), 125.0)
  stroke(pen, "rgb(255 255 255 / 0.85)", 2.0 / camera.scale)
  pen.rect(area.low.x, area.low.y, area.high.x - area.low.x, area.high.y - area.low.y)
  pen.clip(:evenodd)
  draw_trail(pen, game, steps, camera.scale)
  pen.restore()
}

// The part of the blanket that the trail is on, with room for the magpie beyond it.
pub fn stretch_walked(game: Game, steps: [Step]) -> Area {
  var furthest = 0.0
  for step in steps {
    furthest = max(furthest, game.skin.poses[step.last].place.in_mm().x)
  }

  Area {
    low: Vector { x: -90.0, y: -half_width - 50.0 },
    high: Vector { x: min(furthest + 900.0, game.blanket.length + 120.0), y: half_width + 50.0 },
  }
}

fn draw_ground(pen: Pen, camera: Camera, game: Game, twill: CanvasPattern) {
  look_through(pen, camera)
  draw_lawn(pen, game.blanket, camera.visible_area())
  draw_blanket(pen, game.blanket, camera.visible_area(), twill)
}

// Draws all that's on top of the cloth except the birds, as it was at this tick.
fn draw_moment(pen: Pen, game: Game, tick: Size, area: Area) {
  (pose, moment) = (game.skin.poses[tick], game.moments[tick])
  for fly in game.blanket.flies {
    if game.meals.all(meal => meal.fly != fly or meal.tick > tick) { draw_fly(pen, fly, F64(tick)) }
  }

  for meal in game.meals { draw_tongue(pen, pose, meal, tick) }
  (patches, gazes) = (game.patches_at(tick), moment.gazes())
  draw_alarm(pen, patches.filter(patch => gazes.any(gaze => gaze.spots(patch, game.blanket))))
  draw_chameleon(pen, pose, patches, moment.spotter().place())
  draw_spotlight(pen, moment, game.blanket, area)
  for thing in game.blanket.things {
    if area.is_near(thing.center, 100.0) { draw_thing(pen, thing) }
  }

  draw_hedge(pen, game.blanket, area)
}
