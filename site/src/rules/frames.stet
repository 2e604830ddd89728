// Turns the screen's frames, which come at any rate, into the game's ticks.
import ./units { ticks_per_second }

// Returns how many ticks to play for a frame that took this long. `spare` is the part of a tick
// that has passed since the last whole one, and is carried from each frame to the next.
pub fn ticks_due(edit spare: F64, seconds: F64) -> Int {
  // No time is lost or made up, and less than a tick is ever owed.
  spec is_ordinary = 0.0 <= old spare < 1.0 and 0.0 <= seconds <= 1.0
  spec passed = old spare + 60.0 * seconds
  claim if is_ordinary { (F64(result) + spare - passed).abs() <= 1e-10 }
  claim if is_ordinary { 0.0 <= spare < 1.0 }

  spare += seconds * F64(ticks_per_second)
  var due = 0
  while spare >= 1.0 {
    invariant if is_ordinary { 0 <= due <= 62 and 0.0 <= spare <= 62.0 }
    invariant if is_ordinary { (F64(due) + spare - passed).abs() <= F64(due + 1) * 1e-12 }

    spare -= 1.0
    due += 1
  }

  due
}
