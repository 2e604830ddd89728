test "a number always gives the same blanket, and the next number gives another" (number: Number) {
  expect Blanket(number) == Blanket(number)
  expect Blanket(number).things != Blanket(number % 9999 + 1).things
}

test "a seam changes the repeat's length, and a fold changes its direction" (number: Number) {
  panels = Blanket(number).cloth.panels
  for index in 1..panels.size {
    (before, after) = (panels[index - 1], panels[index])
    if after.join == :seam {
      expect (after.tartan.repeat() - before.tartan.repeat()).abs() >= 20
    } else {
      expect after.join == :fold and after.tartan == before.tartan and after.grain != before.grain
    }
  }
}

test "every stripe is wide enough to see" (number: Number) {
  for panel in Blanket(number).cloth.panels {
    expect panel.tartan.stripes.all(stripe => stripe.width >= 3)
    expect [110, 130, 150, 170].has(panel.tartan.repeat())
  }
}

// The gaps are wider than the chameleon needs, so nothing can wall off a fly or the way home.
test "on every blanket, things have room between them, and the flies are clear of them" {
  set_time_limit(2m)
  for number in 1..=9999 {
    blanket = Blanket(number)
    expect blanket.flies.size == 3
    for index, thing in blanket.things {
      expect thing.center.y.abs() + thing.kind.radius < half_width
      expect not blanket.is_in_hedge(thing.center)
      expect blanket.flies.all(fly => fly.distance_to(thing.center) > thing.kind.radius + 60.0)
      for other in blanket.things[..index] {
        expect thing.center.distance_to(other.center) > thing.kind.radius + other.kind.radius + 90.0
      }
    }
  }
}

test "the lessons bring in a seam and then a fold" {
  joins = [1, 2, 3, 4, 5].map(number => Blanket(number).cloth.panels.map(panel => panel.join))
  expect joins
    == [[:hem], [:hem, :seam], [:hem, :fold], [:hem, :seam, :fold], [:hem, :fold, :seam, :fold]]
}

test "the cloth past a fold lies as the mirror image of the cloth before it" (number: Number) {
  panels = Blanket(number).cloth.panels
  for index in 1..panels.size {
    (before, after) = (panels[index - 1], panels[index])
    if after.join == :seam {
      expect after.lean == 0 and after.grain == :straight
    } else {
      crease = Vector { x: F64(after.lean), y: 3.0 }
      (one, other) = (warp_of(before.grain), warp_of(after.grain))
      expect (one + other).dot(crease) == 0.0 and one.dot(other) == 20.0
    }
  }
}

// This is five long, so a product of 20 is an angle of 37 degrees.
fn warp_of(grain: Grain) -> Vector { Vector { x: F64(grain.cosine), y: F64(grain.sine) } }

test "after the lessons, some blankets have two joins and the rest have three" {
  counts = List.filled_by(100, index => Blanket(lessons + 1 + index).cloth.panels.size - 1)
  expect counts.min() == 2 and counts.max() == 3
}
