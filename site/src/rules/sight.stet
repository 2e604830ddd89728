// What the magpie can see, and how that makes it suspicious.
import ./blanket { Blanket }
import ./picnic { Thing }
import ./skin { Patch }
import ./units { Vector }

pub const range = 950.0

// The magpie sees this many radians to each side of where it's facing.
pub const half_angle = 0.65

pub data Gaze { eye: Vector, facing: F64, is_watching: Bool }

// Whether a thing hides the place that's this far from the eye, in this direction.
spec fn hides(thing: Thing, eye: Vector, direction: Vector, distance: F64) -> Bool {
  thing.kind is :teapot | :melon | :hat
    and thing.distance_along(eye, direction) is some(near_side)
    and near_side < distance
}

// This only fails for a place that isn't a number, or is so far away that its square isn't one.
spec fn can_measure(things: [Thing], eye: Vector, direction: Vector) -> Bool {
  every thing in things {
    if thing.distance_along(eye, direction) is some(it) { not it.is_nan() }
  }
}

// How far the picnic lets the magpie see in a direction, which has a length of one.
pub fn Gaze.reach(self, direction: Vector, things: [Thing]) -> F64 {
  // It sees past no tall thing, however many are in line, and nothing else cuts its sight short.
  claim not result > range
  claim every thing in things { not hides(thing, @eye, direction, result) }
  claim if can_measure(things, @eye, direction) {
    result == range or any thing in things {
      thing.kind.is_tall and thing.distance_along(@eye, direction) == some(result)
    }
  }

  var nearest = range
  for thing in things {
    if thing.kind.is_tall and thing.distance_along(@eye, direction) is some(distance) {
      nearest = min(nearest, distance)
    }
  }

  nearest
}

pub fn Gaze.can_see(self, place: Vector, on: Blanket) -> Bool {
  spec how_far = @eye.distance_to(place)
  spec way = (place - @eye) / how_far
  spec is_in_cone = how_far <= range and way.dot(Vector.toward(@facing)) >= half_angle.cos()
  spec is_hidden = any thing in on.things { hides(thing, @eye, way, how_far) }

  // The picnic and the hedge are drawn over the chameleon, so what they cover is never seen.
  spec is_covered = place.x >= on.length - 140.0
    or any thing in on.things { place.distance_to(thing.center) < thing.kind.radius }
  spec is_in_sight =
    @is_watching and not is_covered and (how_far == 0.0 or (is_in_cone and not is_hidden))
  claim if result { is_in_sight }
  claim if is_in_sight and can_measure(on.things, @eye, way) { result }

  if not @is_watching { return false }
  if on.is_in_hedge(place) or on.things.any(thing => thing.covers(place)) { return false }
  distance = @eye.distance_to(place)
  if distance == 0.0 { return true }
  direction = (place - @eye) / distance
  direction.dot(Vector.toward(@facing)) >= half_angle.cos()
    and distance <= @reach(direction, on.things)
}

// The mate stands on the center of a tall thing, and that thing casts no shadow for it.
pub proof fn sees_over_its_perch(perch: Thing, direction: Vector, distance: F64) {
  claim not hides(perch, perch.center, direction, distance)
}

pub fn Gaze.spots(self, patch: Patch, on: Blanket) -> Bool {
  patch.is_mismatched() and @can_see(patch.place.in_mm(), on)
}

// Each mismatched patch in sight adds one in each tick. This is about three seconds of a body
// that's wrong all over.
pub const pounce_at = 80_000
pub const calming_a_tick = 60

pub type Suspicion = Int where 0 <= it <= pounce_at

// Updates the suspicion for one tick, and returns how many patches were spotted. One that's in
// two birds' sight counts once.
pub fn look(edit suspicion: Suspicion, gazes: [Gaze], patches: [Patch], on: Blanket) -> Size {
  claim result == patches.count(patch => {
    patch.shown != patch.beneath and any gaze in gazes { gaze.can_see(patch.place.in_mm(), on) }
  })

  claim if result > 0 {
    suspicion == min(old suspicion + result, pounce_at)
  } else {
    suspicion == max(old suspicion - calming_a_tick, 0)
  }

  claim if gazes.all(gaze => not gaze.is_watching) { suspicion <= old suspicion }

  spotted = patches.count(patch => gazes.any(gaze => gaze.spots(patch, on)))
  suspicion = if spotted > 0 {
    min(suspicion + spotted, pounce_at)
  } else {
    max(suspicion - calming_a_tick, 0)
  }

  spotted
}
