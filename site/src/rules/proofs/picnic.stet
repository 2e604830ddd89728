// These lemmas say that `distance_along` is right, by where the ray is and not by its formula. They
// are for places within ten meters, which any blanket is, and they allow for rounding.
part of picnic

spec fn is_on_the_lawn(place: Vector) -> Bool { place.x.abs() <= 1e4 and place.y.abs() <= 1e4 }

spec fn is_a_direction(way: Vector) -> Bool {
  way.x.abs() <= 1.1 and way.y.abs() <= 1.1 and (way.dot(way) - 1.0).abs() <= 1e-14
}

// In square millimeters, this is positive inside the thing, and zero on its rim.
spec fn depth_in(thing: Thing, place: Vector) -> F64 {
  thing.kind.radius * thing.kind.radius - (place - thing.center).dot(place - thing.center)
}

pub proof fn a_ray_stops_on_the_rim(thing: Thing, from: Vector, way: Vector) {
  require is_on_the_lawn(from) and is_on_the_lawn(thing.center) and is_a_direction(way)
  claim if thing.distance_along(from, way) is some(far) {
    depth_in(thing, from + way * far).abs() <= 0.01
  }

  if thing.distance_along(from, way) is some(far) {
    prove 0.0 <= thing.kind.radius <= 1000.0
    prove depth_at(thing, from, way, far).abs() <= 0.001
    depth_along_a_ray(thing, from, way, far)
  }
}

pub proof fn a_ray_is_clear_until_it_stops(thing: Thing, from: Vector, way: Vector, far: F64) {
  require is_on_the_lawn(from) and is_on_the_lawn(thing.center) and is_a_direction(way)
  require depth_in(thing, from) <= 0.0
  require 0.0 <= far <= 1e4
  require if thing.distance_along(from, way) is some(stop) { far <= stop }
  claim depth_in(thing, from + way * far) <= 0.01

  spec offset = thing.center - from
  spec nearest = offset.dot(way)
  spec inside = thing.kind.radius * thing.kind.radius - (offset.dot(offset) - nearest * nearest)
  spec ahead = nearest - far
  prove 0.0 <= thing.kind.radius <= 1000.0
  prove nearest.abs() <= 5e4
  prove inside.abs() <= 4e9
  prove ahead * ahead >= 0.0
  prove if nearest <= 0.0 { far * nearest <= 0.0 }
  prove offset.dot(offset) >= thing.kind.radius * thing.kind.radius - 0.0001
  prove if nearest > 0.0 and inside > 0.0 { ahead >= inside.sqrt() - 1e-10 }
  prove if nearest > 0.0 and inside > 0.0 { ahead * ahead >= inside - 0.0005 }
  prove (depth_at(thing, from, way, far) - (inside - ahead * ahead)).abs() <= 0.0005
  prove depth_at(thing, from, way, far) <= 0.002
  depth_along_a_ray(thing, from, way, far)
}

// The depth at a distance along a ray, with the square multiplied out.
spec fn depth_at(thing: Thing, from: Vector, way: Vector, far: F64) -> F64 {
  offset = thing.center - from
  thing.kind.radius * thing.kind.radius
    - (far * far - 2.0 * far * offset.dot(way) + offset.dot(offset))
}

proof fn depth_along_a_ray(thing: Thing, from: Vector, way: Vector, far: F64) {
  require is_on_the_lawn(from) and is_on_the_lawn(thing.center) and is_a_direction(way)
  require far.abs() <= 2e5
  claim (depth_in(thing, from + way * far) - depth_at(thing, from, way, far)).abs() <= 0.007

  prove 0.0 <= thing.kind.radius <= 1000.0
}
