import ./cloth { Grain }
import ./samples { checked_cloth }

fn stride_for(x: F64, y: F64) -> Stride {
  Stride.toward(Vector { x, y }, checked_cloth(100).panels[0])
}

test "a stride within 12 mm of whole repeats clicks into place" {
  expect stride_for(111.0, 0.0)
    == Stride { velocity: Point { x: 500 }, repeats: Repeats { along: 1, across: 0 } }
  expect stride_for(193.0, -107.0).repeats == Repeats { along: 2, across: -1 }
  expect stride_for(113.0, 0.0) == Stride { velocity: Point { x: 565 } }
}

test "past a fold, the cruising strides are on the slant" {
  panel = checked_cloth(100, grain: :turned_left).panels[0]
  expect Stride.toward(Vector { x: 100.0 }, panel).repeats is none
  expect Stride.toward(Vector { x: 83.0, y: -57.0 }, panel).velocity == Point { x: 400, y: -300 }
  expect Stride.toward(Vector { x: 140.0, y: 15.0 }, panel).velocity == Point { x: 700, y: 100 }
}

test "aiming at the body stands still, and aiming far away is no faster than the longest stride" {
  expect stride_for(15.0, -15.0) == Stride {} and stride_for(23.9, 0.0) == Stride {}
  expect stride_for(24.0, 0.0) == Stride { velocity: Point { x: 120 } }
  expect stride_for(0.0, 5000.0) == Stride { velocity: Point { y: 1600 } }
}

test "every cruising stride that's in reach clicks from 11.9 mm away, and not from 12.1" {
  (repeat, grain) = (each(110, 130, 150, 170), each(Grain.straight, :turned_left, :turned_right))
  panel = checked_cloth(repeat, grain: grain).panels[0]
  warp = Vector.toward(F64(grain.sine).atan2(F64(grain.cosine))) * F64(repeat)
  for along in -3..=3 {
    for across in -3..=3 {
      exact = warp * F64(along) + warp.turned_right() * F64(across)
      if exact.length() == 0.0 or exact.length() > 320.0 { continue }
      expect Stride.toward(exact, panel).reach().distance_to(exact) < 1e-9
      for radians in 0..6 {
        way = Vector.toward(F64(radians))
        if (exact + way * 12.1).length() > 320.0 { continue }
        expect Stride.toward(exact + way * 11.9, panel).repeats == Repeats { along, across }
        expect Stride.toward(exact + way * 12.1, panel).repeats is none
      }
    }
  }
}
