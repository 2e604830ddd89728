import ./blanket { Blanket, Number }
import ./samples { black, check, white }
import ./units { Vector }

const gray = Color { red: 100, green: 100, blue: 100 }

// A repeat of 100 mm, then a seam to one of 40 mm, and then a fold.
fn sample() -> Cloth {
  Cloth {
    panels: [
      Panel { tartan: check(100), grain: :straight, join: :hem, start: 0 },
      Panel { tartan: check(40), grain: :straight, join: :seam, start: 1000 },
      Panel { tartan: check(40), grain: :turned_right, join: :fold, start: 2000, lean: -1 },
    ],
  }
}

fn at(x: F64, y: F64) -> Point { Vector { x, y }.in_specks() }

test "a seam is straight across, and a fold leans" {
  places = [
    at(-5.0, 0.0), at(999.9, 300.0), at(1000.0, -300.0), at(2099.0, -300.0), at(1901.0, 300.0),
  ]
  expect places.map(place => sample().panel_number_at(place)) == [0, 0, 1, 1, 2]
}

test "on any blanket, each join has one panel just before it and the next just after" (
  number: Number,
) {
  cloth = Blanket(number).cloth
  for index in 1..cloth.panels.size {
    panel = cloth.panels[index]
    for y in [-450.0, 0.0, 450.0] {
      x = 400.0 + 1100.0 * F64(index) + F64(panel.lean) * y / 3.0
      expect [x - 0.01, x].map(it => cloth.panel_number_at(at(it, y))) == [index - 1, index]
    }
  }
}

test "a join is ahead from either side, but not when it's being left or followed, and a hem never is" {
  [hem, seam, fold] = sample().panels else panic("the sample has three panels")
  (on, back, right) = (at(1.0, 0.0), at(-1.0, 0.0), at(0.0, 1.0))
  for (panel, place, velocity, is_ahead) in [
    (seam, at(579.99, 0.0), on, false),
    (seam, at(580.0, 0.0), on, true),
    (seam, at(1000.0, 0.0), on, false),
    (seam, at(1420.0, 0.0), back, true),
    (seam, at(1420.01, 0.0), back, false),
    (seam, at(900.0, 0.0), back, false),
    (seam, at(900.0, 0.0), right, false),
    (hem, at(300.0, 0.0), back, false),
    // At y = 300 the fold is at x = 1,900.
    (fold, at(1479.99, 300.0), right, false),
    (fold, at(1480.0, 300.0), right, true),
    (fold, at(1800.0, 300.0), at(-1.0, 3.0), false),
    (fold, at(1800.0, 300.0), at(1.0, -4.0), false),
    (fold, at(2000.0, 300.0), at(1.0, -4.0), true),
  ] {
    expect panel.is_join_ahead(place, velocity, 420) == is_ahead
  }
}

test "each panel shows its own tartan" {
  places = [at(30.0, 30.0), at(30.0, -1.0), at(50.0, 50.0), at(1010.0, 10.0), at(1030.0, 30.0)]
  expect places.map(place => sample().color_at(place)) == [black, gray, white, black, white]
}

test "past a fold, the stripes run on the slant" {
  // (2400, 50) is warp thread 1950 and weft thread -1400, and (4, 3) is five threads along.
  expect sample().color_at(at(2400.0, 50.0)) == gray
  expect sample().color_at(at(2404.0, 53.0)) == gray
  expect sample().color_at(at(2408.0, 56.0)) == black
}

test "one repeat in two seconds is a speed and a heading" {
  expect sample().panels[0].velocity_for(1, 0) == Point { x: 500, y: 0 }
  expect sample().panels[2].velocity_for(1, 0) == Point { x: 160, y: 120 }
  expect sample().panels[2].velocity_for(1, -1) == Point { x: 280, y: -40 }
}
