import ./blanket { Number }

const near_start = Vector { x: 200.0 }

fn after(ticks: Int, on: Blanket, chameleon: Vector) -> Magpie {
  var bird = Magpie(on, near_start)
  for _ in 0..ticks { bird.tick(on, chameleon, Vector {}, false) }
  bird
}

test "it pecks for four seconds, watches for five, and flies on only if the chameleon has moved" {
  on = Blanket(2)
  further = Vector { x: 900.0 }
  expect [239, 240, 539, 540, 619, 620, 859, 860].map(ticks => after(ticks, on, further).activity)
    == [:pecking, :watching, :watching, :flying, :flying, :pecking, :pecking, :watching]
  expect [540, 859, 860].map(ticks => after(ticks, on, near_start).activity)
    == [:pecking, :pecking, :watching]
  expect after(620, on, further).place().x == 1620.0
}

test "the countdown ends just as it looks up or away" (number: Number, speed: u8) {
  on = Blanket(number)
  var bird = Magpie(on, near_start)
  for tick in 0..1500 {
    before = copy bird
    bird.tick(on, Vector { x: F64(tick * speed) / 100.0 }, Vector { x: F64(speed) / 100.0 }, false)
    has_changed = bird.gaze().is_watching != before.gaze().is_watching
    expect has_changed == (before.ticks_to_change(on) == 1)
    expect has_changed or bird.ticks_to_change(on) == before.ticks_to_change(on) - 1
  }
}

test "an alarmed magpie keeps its eye on the chameleon" {
  on = Blanket(2)
  var bird = after(240, on, near_start)
  for tick in 0..299 {
    chameleon = near_start + Vector { x: F64(tick) }
    bird.tick(on, chameleon, Vector { x: 1.0 }, true)
    expect bird.gaze().can_see(chameleon, Blanket { ..on, things: [] })
  }
}

test "it flies further ahead of a chameleon that's moving fast" {
  on = Blanket(2)
  var bird = after(539, on, near_start)
  bird.tick(on, Vector { x: 900.0 }, Vector { x: 2.5 }, false)
  expect bird.perch.x == 2060.0
}

test "it's careless on the first blanket, and keener from the last lesson on" {
  beats = [1, 4, 5, 9999].map(number => {
    on = Blanket(number)
    (pecking_ticks(on) / 60, watching_ticks(on) / 60)
  })

  expect beats == [(6, 3), (4, 5), (4, 6), (4, 6)]
}

test "it watches from the dish that it has flown to" {
  bird = after(860, Blanket(2), Vector { x: 900.0 })
  expect bird.gaze().is_watching and bird.gaze().eye == Vector { x: 1620.0, y: 184.0 }
}
