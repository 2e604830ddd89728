// The player aims at where the chameleon should be in two seconds. That's its stride, and a stride
// that's close to a whole number of repeats clicks into place.
import ./cloth { Panel }
import ./units { Point, Vector, delay }

// These are in millimeters.
pub const longest = 320.0
const shortest = 24.0
const click_distance = 12.0

// A cruising stride is a whole number of repeats along the warp and across it.
pub data Repeats { along: Int, across: Int }

pub data Stride { velocity: Point = Point {}, repeats: Repeats? = none }

pub fn Stride.toward(aim: Vector, panel: Panel) -> Stride {
  claim if result.repeats is some(repeats) {
    result.velocity == panel.velocity_for(repeats.along, repeats.across)
  }

  wanted = aim.limited_to(longest)
  if wanted.length() < shortest { return Stride {} }

  repeats = nearest_repeats(wanted, panel)
  cruise = Stride { velocity: panel.velocity_for(repeats.along, repeats.across), repeats }
  if cruise.reach().distance_to(wanted) <= click_distance { return cruise }
  Stride { velocity: (wanted / F64(delay)).in_specks() }
}

fn nearest_repeats(aim: Vector, panel: Panel) -> Repeats {
  one = panel.velocity_for(1, 0).in_mm() * F64(delay)
  Repeats {
    along: (aim.dot(one) / one.dot(one)).round().to_int_clamped(),
    across: (aim.dot(one.turned_right()) / one.dot(one)).round().to_int_clamped(),
  }
}

// Where the stride ends, from where it begins.
pub fn Stride.reach(self) -> Vector { @velocity.in_mm() * F64(delay) }

pub fn Stride.is_still(self) -> Bool { @velocity == Point {} }
