// Figures, as the page words them.
import ./rules/anatomy
import ./rules/blanket { Blanket }
import ./rules/report { par_seconds }
import ./rules/sight { Suspicion, pounce_at }
import ./rules/stride { Stride }
import ./rules/units { ticks_per_second }

// Shares are rounded up, so that 0% means none at all.
pub fn percent_of_skin(patches: Int) -> Int { (100 * patches).ceil_div(anatomy.spots.size) }

pub fn percent_suspicious(suspicion: Suspicion) -> Int {
  // The figure is within a limit, such as a medal's, just when the suspicion itself is.
  claim every limit in 0..=100 { (result <= limit) == (100 * suspicion <= limit * pounce_at) }

  (100 * suspicion).ceil_div(pounce_at)
}

pub fn seconds(ticks: Int) -> Text { "{(F64(ticks) / F64(ticks_per_second)).to_fixed(1)} s" }

pub fn par(on: Blanket) -> Text { "{par_seconds(on).to_fixed(0)} s" }

pub fn pace(stride: Stride) -> Text {
  if stride.is_still() { return "Standing still" }
  velocity = stride.velocity.in_mm() * F64(ticks_per_second) / 10.0
  "{velocity.length().to_fixed(1)} cm/s, {heading(velocity.angle().to_degrees().round())}"
}

fn heading(degrees: F64) -> Text {
  if degrees == 0.0 { return "ahead" }
  if degrees.abs() == 180.0 { return "back" }
  "{degrees.abs().to_fixed(0)}° {if degrees < 0.0 { "left" } else { "right" }}"
}

expect pace(Stride { velocity: units.Point { x: 400, y: -300 } }) == "5.0 cm/s, 37° left"
expect pace(Stride { velocity: units.Point { x: -550 } }) == "5.5 cm/s, back"
expect [1, 2, 77].map(number => par(Blanket(number))) == ["38 s", "60 s", "82 s"]
expect [0, 1, anatomy.spots.size].map(percent_of_skin) == [0, 1, 100]
