// The crossing that plays behind the title. It sets off out of step, feels its way to a cruising
// stride, and glides past the magpie.
import ./units { Vector }

pub fn aim_at(tick: Size) -> Vector {
  if tick < 40 { return Vector {} }
  Vector { x: min(140.0 + 0.5 * F64(tick - 40), 220.0) }
}
