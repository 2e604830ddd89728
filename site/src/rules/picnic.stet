// The things that have been left on the blanket. All of them are round, seen from above.
import ./units { Vector }

part proofs/picnic

// The tall ones block the magpie's view. The rest are dishes, which it flies between, and which
// hide only what's under them.
pub table Kind | radius: F64 | is_tall: Bool {
  teapot       | 56.0        | true
  melon        | 60.0        | true
  hat          | 64.0        | true
  pie          | 58.0        | false
  berries      | 54.0        | false
  cake         | 60.0        | false
}

pub data Thing { kind: Kind, center: Vector }

pub fn Thing.covers(self, place: Vector) -> Bool { place.distance_to(@center) < @kind.radius }

// How far a ray goes before it meets this thing. `direction` has a length of one.
pub fn Thing.distance_along(self, from: Vector, direction: Vector) -> F64? {
  offset = @center - from
  nearest = offset.dot(direction)
  inside_squared = @kind.radius * @kind.radius - (offset.dot(offset) - nearest * nearest)
  if nearest <= 0.0 or inside_squared <= 0.0 { return none }
  nearest - inside_squared.sqrt()
}
