import ./blanket { Number }
import ./units { Point }

const near_start = Vector { x: 200.0 }

fn after(ticks: Int, on: Blanket, chameleon: Vector, role: Role = :first) -> Magpie {
  var bird = Magpie(on, near_start, role: role)
  for _ in 0..ticks { bird.move(on, chameleon, Vector {}) }
  bird
}

test "it pecks for four seconds, watches for five, and flies on only if the chameleon has moved" {
  on = Blanket(2)
  further = Vector { x: 900.0 }
  expect [239, 240, 539, 540, 619, 620, 859, 860].map(ticks => after(ticks, on, further).activity)
    == [:pecking, :watching, :watching, :flying, :flying, :pecking, :pecking, :watching]
  expect [540, 859, 860].map(ticks => after(ticks, on, near_start).activity)
    == [:pecking, :pecking, :watching]
  expect after(620, on, further).place().x == 1620.0
}

test "the countdown ends just as it looks up or away" (number: Number, speed: u8, role: Role) {
  on = Blanket(number)
  var bird = Magpie(on, near_start, role: role)
  for tick in 0..1500 {
    before = copy bird
    bird.move(on, Vector { x: F64(tick * speed) / 100.0 }, Vector { x: F64(speed) / 100.0 })
    has_changed = bird.gaze().is_watching != before.gaze().is_watching
    expect has_changed == (before.ticks_to_change(on) == 1)
    expect has_changed or bird.ticks_to_change(on) == before.ticks_to_change(on) - 1
  }
}

test "an alarmed magpie keeps its eye on the chameleon" {
  on = Blanket(2)
  var bird = Magpie { ..after(240, on, near_start), is_alarmed: true }
  for tick in 0..299 {
    chameleon = near_start + Vector { x: F64(tick) }
    bird.move(on, chameleon, Vector { x: 1.0 })
    expect bird.gaze().can_see(chameleon, Blanket { ..on, things: [] })
  }
}

test "it flies further ahead of a chameleon that's moving fast" {
  on = Blanket(2)
  var bird = after(539, on, near_start)
  bird.move(on, Vector { x: 900.0 }, Vector { x: 2.5 })
  expect bird.perch.x == 2060.0
}

test "it's careless on the first blanket, and keener from the last lesson on" {
  beats = [1, 4, 5, 9999].map(number => {
    on = Blanket(number)
    (pecking_ticks(on) / 60, watching_ticks(on) / 60)
  })

  expect beats == [(6, 3), (4, 5), (4, 6), (4, 6)]
}

test "it watches from the dish that it has flown to" {
  bird = after(860, Blanket(2), Vector { x: 900.0 })
  expect bird.gaze().is_watching and bird.gaze().eye == Vector { x: 1620.0, y: 184.0 }
}

test "the mate preens, keeps the beat 140 ticks late, and flies only to a new perch" {
  on = Blanket(2)
  further = Vector { x: 900.0 }
  expect [0, 379, 380, 679, 680, 759, 760, 999, 1000].map(ticks => {
    after(ticks, on, further, role: :mate).activity
  })
    == [
      :preening, :preening, :watching, :watching, :flying, :flying, :preening, :preening, :watching,
    ]
  expect [680, 999, 1000].map(ticks => after(ticks, on, near_start, role: :mate).activity)
    == [:preening, :preening, :watching]
  expect after(760, on, further, role: :mate).place().x == 960.0
}

test "on every blanket, the mate begins on the first tall thing, facing the chameleon" {
  for number in 1..=9999 {
    on = Blanket(number)
    mate = Magpie(on, near_start, role: :mate)
    expect on.things.any(thing => thing.kind.is_tall and thing.center == mate.place())
    expect mate.place().x == 520.0
    expect Vector.toward(mate.facing).dot(near_start - mate.place())
      > 0.999 * near_start.distance_to(mate.place())
  }
}

// The tall things are 440 mm apart from x = 520, so 740 is halfway between the first two.
test "the mate goes by where the stride leads, and a tie goes to the perch nearer the hedge" {
  on = Blanket(2)
  waiting = after(679, on, near_start, role: :mate)
  for pace in -1600..=1600 by 7 {
    for (specks_short, chosen) in [(0, 960.0), (1, 520.0)] {
      var mate = copy waiting
      here = Point { x: 740 * 600 - 200 * pace - specks_short, y: 300 * 600 }
      mate.move(on, here.in_mm(), Point { x: pace }.in_mm())
      expect mate.perch.x == chosen
    }
  }
}

test "the mate sees over its own perch but not under it, and that perch blocks the first's view" {
  on = Blanket(2)
  melon = Vector { x: 520.0, y: 154.0 }
  mate = Gaze { ..after(380, on, near_start, role: :mate).gaze(), facing: pi }
  expect mate.eye == melon
  expect [0.0, 59.0, 61.0, 300.0].map(x => mate.can_see(melon - Vector { x }, on))
    == [false, false, true, true]

  dish = after(380, on, near_start).place()
  first = Gaze { eye: dish, facing: (melon - dish).angle(), is_watching: true }
  expect [0.5, 1.5].map(share => first.can_see(dish + (melon - dish) * share, on)) == [true, false]
}

test "a lingering bird turns just as a staring one does, though the chameleon has vanished" {
  (role, last_tick) = each((Role.first, 539), (Role.mate, 679))
  on = Blanket(1)
  var lingering = Magpie { ..after(last_tick, on, near_start, role: role), is_alarmed: true }
  var staring = Magpie { ..lingering, ticks: 0 }
  for tick in 0..60 {
    chameleon = near_start + Vector { y: 2.0 * F64(tick) }
    lingering.move(on, chameleon, Vector { y: 2.0 })
    staring.move(on, chameleon, Vector { y: 2.0 })
    expect lingering.activity == :watching and lingering.facing == staring.facing
    lingering.is_alarmed = false
  }
}

test "it scans again in the watch after one that it lingered in" {
  on = Blanket(1)
  var bird = Magpie { ..after(539, on, near_start), is_alarmed: true }
  for _ in 540..=1025 {
    bird.move(on, near_start, Vector {})
    bird.is_alarmed = false
  }

  expect bird.facing.is_near(after(1025, on, near_start).facing, 0.001)
}

// When a watching bird spots skin, counting back from the last tick of its usual watch.
type Sighting = nothing | in_last_tick | just_before | throughout

test "whatever it spots, and whether it flies or stays, it watches by a plain timetable" (
  sightings: [Sighting; 4],
  speed: u8,
) {
  (number, first_look, length, round) =
    each((1, 360, 180, 620), (2, 240, 300, 620), (4, 240, 300, 620), (5, 240, 360, 680))
  (role, lag) = each((Role.first, 0), (Role.mate, 140))
  on = Blanket(number)
  var bird = after(first_look + lag - 1, on, near_start, role: role), here = near_start
  for sighting in sightings {
    lingers = sighting is :in_last_tick | :throughout and (role == :first or number == 1)
    end = if lingers { length + 60 } else { length }
    for tick in 0..round {
      here.x += F64(speed) / 100.0
      bird.move(on, here, Vector { x: F64(speed) / 100.0 })
      expect bird.gaze().is_watching == (tick < end)
      expect tick + bird.ticks_to_change(on)
        == if tick < length { length } else if tick < end { end } else { round }
      bird.is_alarmed = tick < end and match sighting {
        :nothing => false
        :in_last_tick => tick == length - 1
        :just_before => tick < length - 1
        :throughout => true
      }
    }
  }
}
