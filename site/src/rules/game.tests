import ./anatomy
import ./blanket { Number }
import ./moves { play, played, stand, walk }
import ./picnic { Thing }
import ./samples { bare_blanket, check, mate_at, peak_of }
import ./units { Point }

test "a chameleon that stands still is never suspected" {
  game = played(Blanket(5), :one, [stand(1500)])
  expect game.moments.all(moment => moment.suspicion == 0 and moment.mismatched == 0)
  expect game.found.is_empty()
}

test "stopping in mid-turn, two seconds before the magpie looks up, is in time" {
  // The magpie looks up at tick 240.
  game = played(bare_blanket(), :one, [stand(112), walk(0.0, 100.0, 8), stand(180)])
  expect game.now().magpie.activity == :watching
  expect peak_of(game) == 0
}

test "a cruise that begins while the magpie pecks goes all the way home unseen" {
  game = played(bare_blanket(), :one, [walk(104.0, 3.0, 2000)])
  expect game.outcome == :home and game.moments.all(moment => moment.suspicion == 0)

  // It's 1,160 mm at 50 mm a second.
  expect game.ticks() == 1392
  expect game.found == [Cruise { panel_number: 0, repeats: Repeats { along: 1, across: 0 } }]
}

// Repeats of 100 and 140 mm and then a fold, with the magpie's dish too far away to see from.
fn three_panels() -> Blanket {
  var on = Blanket { ..bare_blanket(), length: 4000.0 }
  on.cloth.panels.push(Panel { tartan: check(140), grain: :straight, join: :seam, start: 500 })
  on.cloth.panels.push(Panel {
    tartan: check(140),
    grain: :turned_right,
    join: :fold,
    start: 1400,
    lean: -1,
  })

  on.things[0].center.x = 3900.0
  on
}

test "past a seam or a fold the old stride no longer clicks, and the new one hides the skin" {
  var game = played(three_panels(), :one, [walk(100.0, 0.0, 600)])
  expect game.panel_number() == 1 and game.stride.repeats is none and game.now().mismatched > 0
  play(edit game, [walk(143.0, 2.0, 180)])
  expect game.stride.velocity == Point { x: 700 } and game.now().mismatched == 0

  play(edit game, [walk(143.0, 2.0, 600)])
  expect game.panel_number() == 2 and game.stride.repeats is none and game.now().mismatched > 0
  play(edit game, [walk(110.0, 86.0, 180)])
  expect game.stride.velocity == Point { x: 560, y: 420 } and game.now().mismatched == 0
  expect game.found.map(cruise => cruise.panel_number) == [0, 1, 2]
}

test "half a repeat in full view is caught" {
  game = played(bare_blanket(), :one, [walk(50.0, 0.0, 2000)])
  expect game.outcome == :caught and game.found.is_empty()

  // The magpie looks up at tick 240, and sees every patch from then on.
  expect game.ticks() == 239 + pounce_at.ceil_div(anatomy.spots.size)
}

test "the same walk goes unseen behind a melon" {
  var on = bare_blanket()
  on.things.push(Thing { kind: :melon, center: Vector { x: 860.0, y: -200.0 } })
  game = played(on, :one, [walk(50.0, 0.0, 539)])
  expect game.now().magpie.activity == :watching and game.now().mismatched > 0
  expect game.moments.all(moment => moment.suspicion == 0)
}

test "patches that it can't see don't draw the magpie's eye" {
  var on = bare_blanket()
  on.things.push(Thing { kind: :melon, center: Vector { x: 860.0, y: -200.0 } })
  game = played(on, :one, [walk(50.0, 0.0, 539)])
  var calm = copy game.moments[0].magpie
  for tick in 1..=539 {
    calm.move(on, game.skin.poses[tick].place.in_mm(), game.stride.velocity.in_mm())
    expect game.moments[tick].magpie == calm
  }
}

test "a cruise isn't found by treading on the spot against something" {
  var on = bare_blanket()
  on.things.push(Thing { kind: :melon, center: Vector { x: 300.0 } })
  game = played(on, :one, [walk(100.0, 0.0, 400)])
  expect game.is_blocked() and game.now().mismatched == 0 and game.found.is_empty()
}

test "a fly is eaten once, when the tongue can reach it" {
  flies: List<Vector> = [Vector { x: 500.0, y: 60.0 }, Vector { x: 500.0, y: 160.0 }]
  game = played(Blanket { ..bare_blanket(), flies }, :one, [walk(100.0, 0.0, 600)])
  expect game.meals.map(meal => meal.fly.y) == [60.0]
  expect 100 < game.meals[0].tick < 130
}

type Reach = Int where -400 <= it <= 400

test "however it's steered, it stays on the cloth and out of the picnic, and never jumps" (
  number: Number,
  aims: [(Reach, Reach); 3],
) {
  var game = Game(Blanket(number))
  for (x, y) in aims {
    play(edit game, [walk(F64(x), F64(y), 130)])
    for patch in game.patches_at(game.ticks()) {
      place = patch.place.in_mm()
      expect 0.0 < place.x < game.blanket.length and place.y.abs() < blanket.half_width
    }
  }

  for tick in 1..=game.ticks() {
    place = game.skin.poses[tick].place.in_mm()
    expect place.distance_to(game.skin.poses[tick - 1].place.in_mm()) < 2.8
    expect game.blanket.things.all(
      thing => place.distance_to(thing.center) > thing.kind.radius + 35.0
    )
  }
}

test "a head that's in the hedge still shows, but isn't spotted, so a last slow creep gets home" {
  game = played(Blanket(1), :one, [walk(220.0, 0.0, 816), stand(96), walk(30.0, 0.0, 300)])
  expect (game.moments[1159].mismatched, game.moments[1159].spotted) == (462, 263)
  expect game.outcome == :home and game.ticks() == 1168
  expect (100.0 * F64(game.moments[1159].suspicion) / F64(pounce_at)).is_near(71.0, 1.0)

  // That's the last tick of the watch, so the magpie lingers over the other nine.
  expect peak_of(game) == 58_825
}

// How many patches show, how many each bird sees, and how many are spotted.
fn patch_counts_at(game: Game, tick: Size) -> List<Int> {
  moment = game.moments[tick]
  seen = moment.birds().map(bird => {
    Int(game.patches_at(tick).count(patch => bird.gaze().spots(patch, game.blanket)))
  })

  [moment.mismatched] + seen + [moment.spotted]
}

test "the mate's watches overlap the first's, and leave a lull of three seconds" {
  game = played(Blanket(6), :two, [stand(1500)])
  hat = Thing { kind: :hat, center: Vector { x: 520.0, y: 158.0 } }
  expect game.blanket.things.has(hat) and peak_of(game) == 0
  for tick, moment in game.moments {
    expect moment.magpie.gaze().is_watching == (tick is 240..=599 | 920..=1279)
    expect mate_at(game, tick).gaze().is_watching == (tick is 380..=739 | 1060..=1419)
    expect moment.is_watched() == (tick is 240..=739 | 920..=1419)
    expect mate_at(game, tick).place() == hat.center
  }
}

test "a dash as the first magpie looks away is seen by its mate, which lingers" {
  dash = [stand(540), walk(300.0, 0.0, 60), stand(550)]
  game = played(Blanket(1), :two, dash)
  for tick, moment in game.moments {
    expect (moment.spotted > 0) == (tick is 541..=719) and not moment.magpie.is_alarmed
    expect mate_at(game, tick).is_alarmed == (tick is 541..=719)
    expect moment.magpie.gaze().is_watching == (tick is 360..=539 | 980..=1159)
    expect mate_at(game, tick).gaze().is_watching == (tick is 500..=739 | 1120..=1299)
  }

  expect game.moments[679].suspicion == 54_194
  expect game.moments[719].suspicion == 70_713 and peak_of(game) == 70_713
  expect peak_of(played(Blanket(1), :one, dash)) == 0
}

test "the mate sees all the skin that its melon hides from the first" {
  creep = [stand(380), walk(60.0, 0.0, 400)]
  (game, alone) = (played(Blanket(2), :two, creep), played(Blanket(2), :one, creep))
  melon = Thing { kind: :melon, center: Vector { x: 520.0, y: 154.0 } }
  expect game.blanket.things.has(melon) and mate_at(game, 450).place() == melon.center
  expect patch_counts_at(game, 450) == [500, 106, 500, 500]
  expect game.outcome == :caught and game.ticks() == 575
  expect patch_counts_at(alone, 450) == [500, 106, 106]
  expect alone.outcome == :creeping and alone.ticks() == 780
  expect alone.moments[599].suspicion == 28_219 and peak_of(alone) == 28_219
}

test "a patch that both birds see counts once" {
  game = played(Blanket(2), :two, [walk(260.0, 0.0, 460), stand(4)])
  expect patch_counts_at(game, 464) == [308, 194, 280, 308]
  expect game.now().suspicion == game.moments[463].suspicion + 308
}

test "the mate flies on to the perch that a stride leads to" {
  game = played(Blanket(2), :two, [
    walk(315.0, 0.0, 160), walk(260.0, 0.0, 360), walk(315.0, 0.0, 240), walk(170.0, 0.0, 1000),
  ])
  expect [679, 680, 759, 760].map(tick => mate_at(game, tick).activity)
    == [:watching, :flying, :flying, :preening]
  hat = Thing { kind: :hat, center: Vector { x: 2280.0, y: 141.0 } }
  expect game.blanket.things.has(hat) and mate_at(game, 760).place() == hat.center
  expect game.outcome == :home and game.ticks() == 1346 and peak_of(game) == 10_794

  // The first spots skin late in its watch, but not in the last tick.
  expect game.moments[528].magpie.is_alarmed and not game.moments[539].magpie.is_alarmed
  expect game.moments.all(moment => moment.birds().all(bird => not bird.has_lingered))
}

test "with a mate beside it, the first magpie does just what it would alone" {
  on = Blanket(each(1, 2, 6, 77))

  // It shows briefly as the first's watch begins, and again from when the mate's does.
  (first_look, aside) = (Game(on).now().magpie.duration, each(-90.0, 90.0))
  dashes = [stand(first_look - 110), walk(70.0, aside, 10), stand(240), walk(90.0, aside, 500)]
  (game, alone) = (played(on, :two, dashes), played(on, :one, dashes))
  expect game.moments.any(moment => moment.mate?.is_alarmed == true)
  for tick, moment in game.moments {
    expect moment.magpie == alone.moments[tick].magpie
    expect alone.moments[tick].spotted <= moment.spotted <= moment.mismatched
  }
}
