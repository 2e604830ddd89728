import ./blanket { Number }
import ./samples { bare_blanket, black, white }

const gaze = Gaze { eye: Vector {}, facing: 0.0, is_watching: true }
const melon = Thing { kind: :melon, center: Vector { x: 300.0 } }
const pie = Thing { kind: :pie, center: Vector { x: 300.0 } }

// The hedge is out of range, at x = 1,360.
fn laid_with(things: List<Thing>) -> Blanket { Blanket { ..bare_blanket(), things } }

fn wrong_at(x: F64, y: F64) -> Patch {
  Patch { place: Vector { x, y }.in_specks(), shown: black, beneath: white }
}

test "a tall thing hides what's behind it, and a dish doesn't" {
  expect not gaze.can_see(Vector { x: 500.0, y: 90.0 }, laid_with([melon]))
  expect gaze.can_see(Vector { x: 500.0, y: 110.0 }, laid_with([melon]))
  expect gaze.can_see(Vector { x: 230.0 }, laid_with([melon]))
  expect gaze.can_see(Vector { x: 500.0 }, laid_with([pie]))
}

test "a head that's under the magpie's own dish, or under another, raises no suspicion" {
  cake = Thing { kind: :cake, center: Vector {} }
  var suspicion: Suspicion = 0
  expect look(
    edit suspicion,
    [gaze],
    [wrong_at(0.0, 0.0), wrong_at(59.0, 0.0), wrong_at(243.0, 0.0)],
    laid_with([cake, pie]),
  ) == 0
  expect look(
    edit suspicion,
    [gaze],
    [wrong_at(61.0, 0.0), wrong_at(241.0, 0.0), wrong_at(359.0, 0.0)],
    laid_with([cake, pie]),
  ) == 3
}

test "the hedge hides a patch that's on the home line, and not one that's a speck short of it" {
  on = Blanket(each(1..=5))
  line = on.length - 140.0
  watcher = Gaze { ..gaze, eye: Vector { x: line - 30.0 } }
  expect [-1.0 / 600.0, 0.0, 100.0, 600.0].map(
    past => watcher.spots(wrong_at(line + past, 9.0), on)
  ) == [true, false, false, false]
}

test "of two tall things in line, the nearer one ends the view, whichever is listed first" {
  hat = Thing { kind: :hat, center: Vector { x: 600.0 } }
  things: List<Thing> = each([melon, hat], [hat, melon], [pie, hat, melon, hat])
  expect gaze.reach(Vector { x: 1.0 }, things) == 240.0
  expect not gaze.can_see(Vector { x: 450.0 }, laid_with(things))
}

test "it sees 950 mm, and 37.2 degrees to each side" {
  expect [949.9, 950.1].map(x => gaze.can_see(Vector { x }, laid_with([]))) == [true, false]
  expect [-37.3, -37.2, 37.2, 37.3].map(degrees => {
    gaze.can_see(Vector.toward(degrees.to_radians()) * 500.0, laid_with([]))
  }) == [false, true, true, false]
}

test "only the mismatched patches that are in sight count" {
  matched = Patch { ..wrong_at(100.0, 0.0), shown: white }
  in_sight = [wrong_at(100.0, 0.0), wrong_at(100.0, -70.0)]
  unseen = [
    wrong_at(100.0, 80.0), wrong_at(-100.0, 0.0), wrong_at(500.0, 0.0), wrong_at(900.0, 400.0),
  ]
  var suspicion: Suspicion = 100
  expect look(edit suspicion, [gaze], [matched] + in_sight + unseen, laid_with([melon])) == 2
  expect suspicion == 102
  expect look(edit suspicion, [gaze], [matched] + unseen, laid_with([melon])) == 0
  expect suspicion == 42
}

type Coordinate = Int where -1000 <= it <= 1000
type Degrees = Int where -180 <= it <= 180

// Walks from the eye to the place in small steps, with each limit moved out by `slack`.
fn is_plainly_in_sight(facing: F64, place: Vector, thing: Thing, slack: F64) -> Bool {
  off_center = ((place.angle() - facing).to_degrees() + 180.0).floor_mod(360.0) - 180.0
  is_blocked = List.filled_by(2001, step => step).any(step => {
    (place * (F64(step) / 2000.0)).distance_to(thing.center) < thing.kind.radius - slack
  })

  off_center.abs() <= 37.24 + slack and place.length() <= 950.0 + slack and not is_blocked
}

test "sight agrees with walking along the line from the eye" (
  degrees: Degrees,
  x: Coordinate,
  y: Coordinate,
  melon_y: Coordinate,
) {
  (facing, place) = (F64(degrees).to_radians(), Vector { x: F64(x), y: F64(y) + 0.5 })
  thing = Thing { kind: :melon, center: Vector { x: 200.0, y: F64(melon_y) / 10.0 } }
  if Gaze { ..gaze, facing }.can_see(place, laid_with([thing])) {
    expect is_plainly_in_sight(facing, place, thing, 0.5)
  } else {
    expect not is_plainly_in_sight(facing, place, thing, -0.5)
  }
}

test "from any perch on any blanket, it agrees with walking past the whole picnic" (
  number: Number,
) {
  on = Blanket(number)
  things = on.things
  tall = things.filter(thing => thing.kind is :teapot | :melon | :hat)
  var hidden = 0, seen = 0
  for perch in things {
    // The mate sees over the thing that it stands on.
    others = tall.filter(thing => thing != perch)

    // The places are in front of each tall thing, beside it and behind it.
    for cover in others.filter(thing => thing.center.distance_to(perch.center) < 900.0) {
      toward = cover.center - perch.center
      for (share, aside) in [(0.5, 0.0), (1.2, 0.0), (1.4, 0.1), (1.4, -0.35), (2.5, 0.05)] {
        offset = toward * share + toward.turned_right() * aside
        around = others.map(thing => Thing { ..thing, center: thing.center - perch.center })
        watcher = Gaze { eye: perch.center, facing: toward.angle(), is_watching: true }
        clearance =
          things.map(thing => (perch.center + offset).distance_to(thing.center) - thing.kind.radius)
        short_of_hedge = on.length - 140.0 - (perch.center + offset).x
        if watcher.can_see(perch.center + offset, on) {
          expect clearance.all(gap => gap >= 0.0) and short_of_hedge > 0.0
          expect around.all(thing => is_plainly_in_sight(watcher.facing, offset, thing, 0.5))
          seen += 1
        } else {
          expect clearance.any(gap => gap < 0.0)
            or short_of_hedge <= 0.0
            or around.any(thing => not is_plainly_in_sight(watcher.facing, offset, thing, -0.5))
          hidden += 1
        }
      }
    }
  }

  expect hidden > 0 and seen > 0
}
