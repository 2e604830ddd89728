// Shapes that the drawings share.
import browser
import math { tau }
import ../rules/tartan { Color }
import ../rules/units { Vector }

pub type Pen = CanvasRenderingContext2D

pub fn css(color: Color) -> Text { "rgb({color.red} {color.green} {color.blue})" }

// Adds a circle to the path, without joining it to what's there.
pub fn circle(pen: Pen, center: Vector, radius: F64) {
  pen.move_to(center.x + radius, center.y)
  pen.arc(center.x, center.y, radius, 0, tau)
}

pub fn disc(pen: Pen, center: Vector, radius: F64, color: Str) {
  pen.begin_path()
  circle(pen, center, radius)
  fill(pen, color)
}

pub fn oval(pen: Pen, x: F64, y: F64, long: F64, short: F64, color: Str, turn: F64 = 0.0) {
  pen.begin_path()
  pen.ellipse(x, y, long, short, turn, 0, tau)
  fill(pen, color)
}

// Begins a path through these places.
pub fn trace(pen: Pen, places: [Vector]) {
  pen.begin_path()
  for place in places { pen.line_to(place.x, place.y) }
}

pub fn fill(pen: Pen, color: Str) {
  pen.fill_style = color
  pen.fill()
}

pub fn stroke(pen: Pen, color: Str, width: F64, dashes: [F64] = []) {
  pen.stroke_style = color
  pen.line_width = width
  pen.set_line_dash(dashes)
  pen.stroke()
}

// Draws with the origin at `place`, and the x axis turned by this many radians.
pub fn placed(pen: Pen, place: Vector, turn: F64, draw: fn()) {
  pen.save()
  pen.translate(place.x, place.y)
  pen.rotate(turn)
  draw()
  pen.restore()
}

// A number from 0 to 1 that looks random, and is the same in every frame.
pub fn scatter(index: Int, salt: Int) -> F64 {
  ((F64(index) * 12.9898 + F64(salt) * 78.233).sin() * 43758.5453).floor_mod(1.0)
}
