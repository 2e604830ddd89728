import ../rules/blanket { Number }

type Degrees = Int where -180 <= it <= 180

test "the light ends just where the magpie's sight does" (number: Number, degrees: Degrees) {
  on = Blanket(number)
  for perch in on.things {
    gaze = Gaze { eye: perch.center, facing: F64(degrees).to_radians(), is_watching: true }
    rim = field_of_view(gaze, on)[1..].map(place => place - gaze.eye)
    for offset in rim[1..rim.size - 1] {
      expect gaze.can_see(gaze.eye + offset * 0.999, on)
      expect not gaze.can_see(gaze.eye + offset * 1.001, on)
    }

    // Its two sides are the edges of the cone.
    cleared = Blanket { ..on, things: [] }
    for (side, outward) in [(rim[0], -0.001), (rim[rim.size - 1], 0.001)] {
      expect gaze.can_see(gaze.eye + Vector.toward(side.angle() - outward) * 50.0, cleared)
      expect not gaze.can_see(gaze.eye + Vector.toward(side.angle() + outward) * 50.0, cleared)
    }
  }
}

test "no light falls past the home line, from any perch" (number: Number, degrees: Degrees) {
  on = Blanket(number)
  for perch in on.things {
    gaze = Gaze { eye: perch.center, facing: F64(degrees).to_radians(), is_watching: true }
    expect field_of_view(gaze, on).all(place => place.x < on.length - 139.999)
  }
}
