import math
import ./anatomy

type Speed = Int where -1500 <= it <= 1500

fn walked(take posture: Posture, velocity: Point, ticks: Int) -> Posture {
  var now = posture
  for _ in 0..ticks { now = now.after(velocity) }
  now
}

const nose = Spot { place: Vector { x: 95.0 } }
const tail = Spot { place: Vector { x: -95.0 } }

test "the nose leads a turn to the right, and the tail lags" {
  turning = Posture { ..walked(Posture {}, Point { y: 600 }, 5), gait: 0 }
  expect turning.heading == 30
  expect turning.offset_of(nose).angle().to_degrees() > 40.0
  expect (turning.offset_of(tail) * -1.0).angle().to_degrees() < 20.0
}

test "it turns the short way round" {
  expect Posture { heading: 10 }.after(Point { x: 600, y: -600 }).heading == 4
  expect Posture { heading: 358 }.after(Point { x: 600, y: 600 }).heading == 4
}

test "within a second of any change, a steady walk repeats itself every two seconds" (
  before: (Speed, Speed),
  after: (Speed, Speed),
  ticks_before: u8,
) {
  velocity = Point { x: after.0, y: after.1 }
  changed = walked(Posture {}, Point { x: before.0, y: before.1 }, ticks_before)
  settled = walked(changed, velocity, 60)
  expect if velocity == Point {} { settled == changed } else { settled.bend == 0 }
  expect walked(settled, velocity, delay) == settled
}

test "a straight body lies along its heading" {
  pose = Pose { place: Vector { x: 10.0, y: 20.0 }.in_specks(), posture: Posture { heading: 90 } }
  expect pose.place_of(nose).in_mm() == Vector { x: 10.0, y: 115.0 }
}

test "a bent spine is an arc, and the flanks stay square to it" {
  // 45 degrees in 100 mm is a circle with a radius of 127.3 mm, centered that far to the right.
  (bent, center) = (Posture { bend: 45 }, Vector { y: 400.0 / math.pi })
  for (x, y) in [(100.0, 0.0), (100.0, 20.0), (-100.0, -20.0), (0.0, 20.0)] {
    expected = center + Vector.toward((0.45 * x - 90.0).to_radians()) * (center.y - y)
    expect bent.offset_of(Spot { place: Vector { x, y } }).distance_to(expected) < 1e-9
  }
}

test "a foot swings forward and back in each step" {
  foot = Spot { place: Vector { y: 40.0 }, swing: 13.0 }

  // Each bend just undoes the sway of the spine at that point in the step.
  for (gait, bend, x) in [(0, 0, 0.0), (30, 9, 13.0), (60, 0, 0.0), (90, -9, -13.0)] {
    expect Posture { gait, bend }.offset_of(foot).distance_to(Vector { x, y: 40.0 }) < 1e-9
  }
}

test "the skin covers the nose, the tail and all four feet, which swing in diagonal pairs" {
  for (x, y, swing) in [
    (95.0, 0.0, 0.0), (-92.0, 0.0, 0.0), (42.0, 46.0, 13.0), (42.0, -46.0, -13.0),
    (-40.0, 47.0, -13.0), (-40.0, -47.0, 13.0),
  ] {
    expect anatomy.spots.any(spot => {
      spot.place.distance_to(Vector { x, y }) < anatomy.patch_radius and spot.swing == swing
    })
  }
}
