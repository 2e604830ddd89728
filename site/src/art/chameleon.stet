// Draws the chameleon. Each patch is filled with exactly the color that the rules give it.
import browser
import ./shapes { Pen, circle, css, disc, fill, stroke, trace }
import ../rules/anatomy { Spot, patch_radius }
import ../rules/body { Pose }
import ../rules/game { Meal }
import ../rules/skin { Patch }
import ../rules/units { Vector }

// `watched` is a place for one eye to follow, while the other looks ahead.
pub fn draw_chameleon(pen: Pen, pose: Pose, patches: [Patch], watched: Vector) {
  places = patches.map(patch => patch.place.in_mm())

  // The magpie goes by color alone, so the shadow and the outline are only for the player.
  pen.begin_path()
  for place in places {
    circle(pen, place + Vector { x: 1.2, y: 1.8 }, patch_radius + 4.6)
  }

  fill(pen, "rgb(0 0 0 / 0.36)")
  pen.begin_path()
  for place in places { circle(pen, place, patch_radius + 1.6) }
  fill(pen, "rgb(255 250 235 / 0.9)")

  for index, patch in patches { disc(pen, places[index], patch_radius, css(patch.shown)) }
  draw_eyes(pen, pose, watched)
}

// A glow under the patches that the magpie has spotted.
pub fn draw_alarm(pen: Pen, spotted: [Patch]) {
  for (spread, color) in [(15.0, "rgb(255 50 30 / 0.55)"), (9.0, "#e01800"), (6.5, "#fff25c")] {
    pen.begin_path()
    for patch in spotted { circle(pen, patch.place.in_mm(), patch_radius + spread) }
    fill(pen, color)
  }
}

fn draw_eyes(pen: Pen, pose: Pose, watched: Vector) {
  ahead = Vector.toward(F64(pose.posture.heading).to_radians())
  toward_watched = Vector.toward((watched - pose.place.in_mm()).angle())
  for side in [-1.0, 1.0] {
    eye = pose.place_of(Spot { place: Vector { x: 70.0, y: 16.0 * side } }).in_mm()
    outward = ahead.turned_right() * side
    look = if toward_watched.dot(outward) > 0.0 {
      toward_watched
    } else {
      ahead * 0.9 + outward * 0.4
    }

    disc(pen, eye, 8.5, "#8fc357")
    stroke(pen, "#24401c", 1.2)
    disc(pen, eye + look * 3.0, 5.2, "#f8e9a8")
    disc(pen, eye + look * 4.2, 3.0, "#15120e")
  }
}

const tongue_ticks = 18

// Just after a fly is caught, the tongue reels it in.
pub fn draw_tongue(pen: Pen, pose: Pose, meal: Meal, tick: Int) {
  since = tick - meal.tick
  if not 0 <= since < tongue_ticks { return }
  mouth = pose.nose().in_mm()
  tip = meal.fly + (mouth - meal.fly) * (F64(since) / F64(tongue_ticks)).powi(2)
  trace(pen, [mouth, tip])
  stroke(pen, "#6e1f35", 7.0)
  stroke(pen, "#ff8aa5", 4.5)
  disc(pen, tip, 10.0, "#ff8aa5")
  disc(pen, tip, 6.0, "#16323a")
}
