// How the chameleon's body bends and steps. Its posture is all whole numbers, so that it settles
// exactly, and a steady walk comes round to the very same posture after `delay` ticks.
import math { tau }
import ./anatomy { Spot }
import ./units { Point, Vector, delay, specks_per_mm }

part proofs/body

const most_degrees_a_tick = 6
const sway_degrees = 9.0

// `heading` is in degrees to the right of the way home, and `bend` is how many degrees the spine
// curves through in 100 mm. `gait` says how far through a step the legs are, out of `delay`.
pub data Posture { heading: Heading = 0, bend: Bend = 0, gait: Gait = 0 }

pub type Heading = Int where 0 <= it < 360
pub type Gait = Int where 0 <= it < delay

// In an endless turn, the spine relaxes as fast as it bends once it has reached this.
pub type Bend = Int where -72 <= it <= 72

pub data Pose { place: Point, posture: Posture = Posture {} }

// The posture after one tick of walking at this velocity.
pub fn Posture.after(self, velocity: Point) -> Posture {
  claim never panics

  // It freezes even in mid-turn, since a spine that went on straightening would show.
  if velocity == Point {} { return self }

  turn = turn_toward(@heading, heading_of(velocity))
  Posture {
    heading: (@heading + turn).floor_mod(360),
    bend: relaxed(@bend + 2 * turn),
    gait: (@gait + steps_per_delay(velocity)) % delay,
  }
}

// The posture after many ticks of walking at this velocity.
pub spec fn after_walking(start: Posture, velocity: Point, ticks: Int) -> Posture {
  if ticks <= 0 { start } else { after_walking(start, velocity, ticks - 1).after(velocity) }
}

pub proof fn stays_frozen(start: Posture, ticks: Int) {
  claim after_walking(start, Point {}, ticks) == start

  if ticks > 0 { stays_frozen(start, ticks - 1) }
}

// Within a second of any change, a steady walk repeats itself every two seconds.
pub proof fn comes_round(start: Posture, velocity: Point, ticks: Int) {
  require velocity != Point {} and ticks >= 60
  claim after_walking(start, velocity, ticks + delay) == after_walking(start, velocity, ticks)

  // At both times, the body has no more left to turn or unbend than an about-turn would have.
  settles(start, velocity, ticks)
  settles(start, velocity, ticks + delay)

  // By now, that's nothing at all.
  is_settled_after_a_second(ticks)

  // Between them, the legs take a whole number of steps.
  steps_evenly(start, velocity, ticks)
}

fn heading_of(velocity: Point) -> Int {
  velocity.in_mm().angle().to_degrees().round().to_int_clamped(-180, 180)
}

// This rounds toward zero, so a bend ends exactly straight.
fn relaxed(bend: Int) -> Int { bend * 6 / 7 }

fn turn_toward(heading: Int, goal: Int) -> Int {
  gap = (goal - heading + 180).floor_mod(360) - 180
  degrees = min(gap.abs().ceil_div(7), most_degrees_a_tick)
  if gap < 0 { -degrees } else { degrees }
}

// The legs take a whole number of steps in `delay` ticks, or they would give a cruise away.
fn steps_per_delay(velocity: Point) -> Int {
  (velocity.in_mm().length() * F64(delay) / 60.0).round().to_int_clamped(1, 5)
}

// Where a spot is from the middle of the back, once the spine has been bent into an arc.
pub fn Posture.offset_of(self, spot: Spot) -> Vector {
  beat = (tau * F64(@gait) / F64(delay)).sin()
  along = spot.place.x + spot.swing * beat
  curve = (F64(@bend) - sway_degrees * beat).to_radians() * along / 100.0
  chord = if curve.abs() < 0.001 { along } else { along * (curve / 2.0).sin() / (curve / 2.0) }
  heading = F64(@heading).to_radians()
  Vector.toward(heading + curve / 2.0) * chord
    + Vector.toward(heading + curve).turned_right() * spot.place.y
}

// The pose after one tick of walking at this velocity, with nothing in the way.
pub fn Pose.after(self, velocity: Point) -> Pose {
  Pose { place: @place.plus(velocity), posture: @posture.after(velocity) }
}

pub fn Pose.place_of(self, spot: Spot) -> Point {
  @place.plus(@posture.offset_of(spot).in_specks())
}

pub fn Pose.nose(self) -> Point { @place_of(Spot { place: Vector { x: 95.0 } }) }
