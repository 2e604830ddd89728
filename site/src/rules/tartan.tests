const red = Color { red: 200, green: 0, blue: 0 }
const blue = Color { red: 0, green: 20, blue: 101 }
const purple = Color { red: 100, green: 10, blue: 50 }

fn narrow_red_on_blue() -> Tartan {
  Tartan([Stripe { color: red, width: 2 }, Stripe { color: blue, width: 3 }])
}

test "the stripes follow one another, on both sides of zero" {
  tartan = narrow_red_on_blue()
  expect tartan.repeat() == 5
  expect [-5, -4, -3, -1, 0, 1, 2, 4, 5].map(n => tartan.color_at(Crossing { warp: n, weft: n }))
    == [red, red, blue, blue, red, red, blue, blue, red]
}

test "two stripes mix where they cross" {
  tartan = narrow_red_on_blue()
  expect tartan.color_at(Crossing { warp: 0, weft: 2 }) == purple
  expect tartan.color_at(Crossing { warp: 2, weft: 0 }) == purple
}
