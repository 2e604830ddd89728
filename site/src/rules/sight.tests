import ./samples { black, white }

const gaze = Gaze { eye: Vector {}, facing: 0.0, is_watching: true }
const melon = Thing { kind: :melon, center: Vector { x: 300.0 } }
const pie = Thing { kind: :pie, center: Vector { x: 300.0 } }

fn wrong_at(x: F64, y: F64) -> Patch {
  Patch { place: Vector { x, y }.in_specks(), shown: black, beneath: white }
}

test "a tall thing hides what's behind it, and a dish doesn't" {
  expect not gaze.can_see(Vector { x: 500.0, y: 90.0 }, [melon])
  expect gaze.can_see(Vector { x: 500.0, y: 110.0 }, [melon])
  expect gaze.can_see(Vector { x: 230.0 }, [melon])
  expect gaze.can_see(Vector { x: 500.0 }, [pie])
}

test "only the mismatched patches that are in sight count" {
  matched = Patch { ..wrong_at(100.0, 0.0), shown: white }
  in_sight = [wrong_at(100.0, 0.0), wrong_at(100.0, -70.0)]
  unseen = [
    wrong_at(100.0, 80.0), wrong_at(-100.0, 0.0), wrong_at(500.0, 0.0), wrong_at(900.0, 400.0),
  ]
  var suspicion: Suspicion = 100
  expect look(edit suspicion, gaze, [matched] + in_sight + unseen, [melon]) == 2
  expect suspicion == 102
  expect look(edit suspicion, gaze, [matched] + unseen, [melon]) == 0
  expect suspicion == 42
}

type Coordinate = Int where -1000 <= it <= 1000
type Degrees = Int where -180 <= it <= 180

// Walks from the eye to the place in small steps, with each limit moved out by `slack`.
fn is_plainly_in_sight(facing: F64, place: Vector, thing: Thing, slack: F64) -> Bool {
  off_center = ((place.angle() - facing).to_degrees() + 180.0).floor_mod(360.0) - 180.0
  is_blocked = List.filled_by(2001, step => step).any(step => {
    (place * (F64(step) / 2000.0)).distance_to(thing.center) < thing.kind.radius - slack
  })

  off_center.abs() <= 37.24 + slack and place.length() <= 950.0 + slack and not is_blocked
}

test "sight agrees with walking along the line from the eye" (
  degrees: Degrees,
  x: Coordinate,
  y: Coordinate,
  melon_y: Coordinate,
) {
  (facing, place) = (F64(degrees).to_radians(), Vector { x: F64(x), y: F64(y) + 0.5 })
  thing = Thing { kind: :melon, center: Vector { x: 200.0, y: F64(melon_y) / 10.0 } }
  if Gaze { ..gaze, facing }.can_see(place, [thing]) {
    expect is_plainly_in_sight(facing, place, thing, 0.5)
  } else {
    expect not is_plainly_in_sight(facing, place, thing, -0.5)
  }
}
