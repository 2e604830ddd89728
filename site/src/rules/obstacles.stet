// Where the chameleon has room to walk, and how it slides round what's in its way.
import ./blanket { Blanket }
import ./body { Pose }
import ./units { Point, Vector }

// The middle of the back stays this far from the blanket's edges, so the tail is always on cloth.
const margin = 130.0
const elbow_room = 36.0

// The chameleon slides along an edge or round a thing, and stops if it's wedged between the two.
pub fn step(pose: Pose, velocity: Point, on: Blanket) -> Pose {
  posture = pose.posture.after(velocity)
  ahead = pose.place.plus(velocity)
  if has_room(ahead.in_mm(), on) { return Pose { place: ahead, posture } }

  aside = nudged_clear(ahead.in_mm(), on).in_specks()
  Pose { place: if has_room(aside.in_mm(), on) { aside } else { pose.place }, posture }
}

pub fn has_room(place: Vector, on: Blanket) -> Bool {
  place.x >= margin
    and place.y.abs() <= blanket.half_width - margin
    and on.things.all(thing => place.distance_to(thing.center) >= thing.kind.radius + elbow_room)
}

fn nudged_clear(place: Vector, on: Blanket) -> Vector {
  for thing in on.things {
    (away, room) = (place - thing.center, thing.kind.radius + elbow_room)

    // The extra hundredth of a millimeter outlasts the rounding to specks.
    if away.length() < room { return thing.center + away * ((room + 0.01) / away.length()) }
  }

  edge = blanket.half_width - margin
  Vector { x: max(place.x, margin), y: place.y.clamp(-edge, edge) }
}
