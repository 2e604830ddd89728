// Where each patch of skin is on a chameleon that's lying straight, seen from above. x runs from
// the middle of its back toward its nose, in millimeters.
import ./units { Vector }

// Patches are discs that overlap a little, like scales.
pub const patch_radius = 3.5
const spacing = 4.6

// `swing` is how far the patch moves forward at the height of a step.
pub data Spot { place: Vector, swing: F64 = 0.0 }

// A limb is a line of joints, and its width and swing change evenly from each to the next.
data Joint { place: Vector, width: F64, swing: F64 = 0.0 }

// The legs come first, so that the body is drawn over them.
pub const spots: List<Spot> = (legs(1.0) + legs(-1.0) + [tail(), trunk()]).flat_map(cover)

fn joint(x: F64, y: F64, width: F64, swing: F64 = 0.0) -> Joint {
  Joint { place: Vector { x, y }, width, swing }
}

fn trunk() -> List<Joint> {
  [
    joint(-52.0, 0.0, 14.0),
    joint(-30.0, 0.0, 33.0),
    joint(-8.0, 0.0, 43.0),
    joint(14.0, 0.0, 42.0),
    joint(34.0, 0.0, 30.0),
    joint(46.0, 0.0, 19.0),
    joint(55.0, 0.0, 32.0),
    joint(73.0, 0.0, 29.0),
    joint(90.0, 0.0, 13.0),
    joint(95.0, 0.0, 4.0),
  ]
}

// The tail runs straight back, and then winds into a spiral.
fn tail() -> List<Joint> {
  center = Vector { x: -92.0, y: 25.0 }
  curl = List.filled_by(20, step => {
    wound = F64(step) / 19.0
    place = center + Vector.toward(-1.57 - 9.0 * wound) * (25.0 - 21.0 * wound)
    Joint { place, width: max(7.0 - 13.0 * wound, 0.0) }
  })

  [joint(-52.0, 0.0, 14.0)] + curl
}

// Each foot is a mitten with two toes, and swings with the one that's diagonally opposite.
fn legs(side: F64) -> List<List<Joint>> {
  swing = 13.0 * side
  wrist = joint(42.0, 46.0 * side, 2.0, swing: swing)
  ankle = joint(-40.0, 47.0 * side, 2.0, swing: -swing)
  [
    [joint(30.0, 16.0 * side, 7.0), joint(22.0, 37.0 * side, 4.0, swing: swing * 0.5), wrist],
    [joint(-36.0, 14.0 * side, 8.0), joint(-22.0, 37.0 * side, 4.0, swing: -swing * 0.5), ankle],
    toes(wrist, 1.0, side),
    toes(ankle, -1.0, side),
  ]
}

fn toes(foot: Joint, forward: F64, side: F64) -> List<Joint> {
  [
    Joint { ..foot, place: foot.place + Vector { x: 11.0 * forward, y: -3.0 * side } },
    foot,
    Joint { ..foot, place: foot.place + Vector { x: 3.0 * forward, y: 11.0 * side } },
  ]
}

// Covers a limb with rows of patches.
fn cover(limb: List<Joint>) -> List<Spot> {
  var covering = List<Spot>()
  for index in 1..limb.size {
    (from, to) = (limb[index - 1], limb[index])
    across = Vector.toward((to.place - from.place).angle()).turned_right()
    rows = gaps_in(from.place.distance_to(to.place))
    for number in 0..rows {
      covering.append(row(between(from, to, F64(number) / F64(rows)), across))
    }

    if index == limb.size - 1 { covering.append(row(to, across)) }
  }

  covering
}

fn between(from: Joint, to: Joint, share: F64) -> Joint {
  Joint {
    place: from.place + (to.place - from.place) * share,
    width: from.width + (to.width - from.width) * share,
    swing: from.swing + (to.swing - from.swing) * share,
  }
}

fn row(middle: Joint, across: Vector) -> List<Spot> {
  if middle.width < 3.0 { return [Spot { place: middle.place, swing: middle.swing }] }
  gaps = gaps_in(middle.width)
  List.filled_by(gaps + 1, number => Spot {
    place: middle.place + across * (middle.width * (F64(number) / F64(gaps) - 0.5)),
    swing: middle.swing,
  })
}

fn gaps_in(length: F64) -> Int { (length / spacing).ceil().to_int_clamped(1, 100) }
