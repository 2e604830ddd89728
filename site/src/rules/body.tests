type Speed = Int where -1500 <= it <= 1500

fn walked(take posture: Posture, velocity: Point, ticks: Int) -> Posture {
  var now = posture
  for _ in 0..ticks { now = now.after(velocity) }
  now
}

const nose = Spot { place: Vector { x: 95.0 } }
const tail = Spot { place: Vector { x: -95.0 } }

test "the nose leads a turn to the right, and the tail lags" {
  turning = Posture { ..walked(Posture {}, Point { y: 600 }, 5), gait: 0 }
  expect turning.heading == 30
  expect turning.offset_of(nose).angle().to_degrees() > 40.0
  expect (turning.offset_of(tail) * -1.0).angle().to_degrees() < 20.0
}

test "it turns the short way round" {
  expect Posture { heading: 10 }.after(Point { x: 600, y: -600 }).heading == 4
  expect Posture { heading: 358 }.after(Point { x: 600, y: 600 }).heading == 4
}

test "within a second of any change, a steady walk repeats itself every two seconds" (
  before: (Speed, Speed),
  after: (Speed, Speed),
  ticks_before: u8,
) {
  velocity = Point { x: after.0, y: after.1 }
  changed = walked(Posture {}, Point { x: before.0, y: before.1 }, ticks_before)
  settled = walked(changed, velocity, 60)
  expect settled.bend == 0
  expect walked(settled, velocity, delay) == settled
}

test "a straight body lies along its heading" {
  pose = Pose { place: Vector { x: 10.0, y: 20.0 }.in_specks(), posture: Posture { heading: 90 } }
  expect pose.place_of(nose).in_mm() == Vector { x: 10.0, y: 115.0 }
}
