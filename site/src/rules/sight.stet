// What the magpie can see, and how that makes it suspicious.
import ./picnic { Thing }
import ./skin { Patch }
import ./units { Vector }

pub const range = 950.0

// The magpie sees this many radians to each side of where it's facing.
pub const half_angle = 0.65

pub data Gaze { eye: Vector, facing: F64, is_watching: Bool }

// How far the magpie can see in a direction, which has a length of one.
pub fn Gaze.reach(self, direction: Vector, things: [Thing]) -> F64 {
  var nearest = range
  for thing in things {
    if thing.kind.is_tall and thing.distance_along(@eye, direction) is some(distance) {
      nearest = min(nearest, distance)
    }
  }

  nearest
}

pub fn Gaze.can_see(self, place: Vector, things: [Thing]) -> Bool {
  if not @is_watching { return false }
  distance = @eye.distance_to(place)
  if distance == 0.0 { return true }
  direction = (place - @eye) / distance
  direction.dot(Vector.toward(@facing)) >= half_angle.cos()
    and distance <= @reach(direction, things)
}

pub fn Gaze.spots(self, patch: Patch, things: [Thing]) -> Bool {
  patch.is_mismatched() and @can_see(patch.place.in_mm(), things)
}

// Each mismatched patch in sight adds one in each tick. This is about three seconds of a body
// that's wrong all over.
pub const pounce_at = 80_000
pub const calming_a_tick = 60

pub type Suspicion = Int where 0 <= it <= pounce_at

// Updates the suspicion for one tick, and returns how many patches the magpie spotted.
pub fn look(edit suspicion: Suspicion, gaze: Gaze, patches: [Patch], things: [Thing]) -> Size {
  claim result == patches.count(patch => {
    patch.shown != patch.beneath and gaze.can_see(patch.place.in_mm(), things)
  })

  claim if result > 0 {
    suspicion == min(old suspicion + result, pounce_at)
  } else {
    suspicion == max(old suspicion - calming_a_tick, 0)
  }

  claim if not gaze.is_watching { suspicion <= old suspicion }

  spotted = patches.count(patch => gaze.spots(patch, things))
  suspicion = if spotted > 0 {
    min(suspicion + spotted, pounce_at)
  } else {
    max(suspicion - calming_a_tick, 0)
  }

  spotted
}
