// These read the canvas back, and compare it with a game that's played here by the same moves.
import test_tabs { BrowserTab, TestColor, css, role, wait }
import ./playing {
  aim, drawn_at, is_cloth_of, is_exactly, mates_wing_color, open_game, play_with_page,
  played_with_page, steer, text_of, ticks_a_frame, wing_of,
}
import ./rules/anatomy { patch_radius }
import ./rules/blanket { Blanket }
import ./rules/game { Game }
import ./rules/moves { play, stand, walk }
import ./rules/samples { mate_at }
import ./rules/sight { Gaze }
import ./rules/skin { Patch }
import ./rules/tartan { Color }
import ./rules/units { Vector }

with test_tabs

const green = TestColor { r: 184, g: 245, b: 106, a: 255 }

fn drawn_on(tab: BrowserTab, game: Game, place: Vector) -> TestColor {
  offset = place - game.pose().place.in_mm()
  drawn_at(tab, offset.x.floor(), offset.y.floor())
}

// The cloth's color at a place, unless a pixel there could take in the edge of a stripe.
fn plain_color_at(game: Game, place: Vector) -> Color? {
  colors = List.filled_by(8, way => {
    game.blanket.cloth.color_at((place + Vector.toward(F64(way) * 0.785) * 1.6).in_specks())
  })

  if colors.all(color => color == colors[0]) { colors[0] } else { none }
}

fn points_between(from: Vector, to: Vector) -> List<Vector> {
  List.filled_by(30, index => from + (to - from) * (F64(index) / 30.0))
}

// The middle of a pixel that's wholly inside this patch, and clear of those that are drawn after
// it. The soft edge of a later patch can round a color by one, even if the two patches agree.
fn own_pixel(patches: [Patch], index: Size, here: Vector) -> Vector? {
  center = patches[index].place.in_mm()
  corner = here + Vector { x: (center.x - here.x).floor(), y: (center.y - here.y).floor() }
  List
    .filled_by(49, at => corner + Vector { x: F64(at % 7) - 2.5, y: F64(at / 7) - 2.5 })
    .first_where(pixel => {
      pixel.distance_to(center) < patch_radius - 1.0
        and patches[index + 1..].all(
          other => other.place.in_mm().distance_to(pixel) > patch_radius + 1.0
        )
    })
}

test "the skin is drawn in exactly the colors of two seconds ago" {
  set_time_limit(2m)
  (tab, game) = played_with_page(1, :one, [stand(24), walk(250.0, 0.0, 144)])
  (patches, here) = (game.patches_at(game.ticks()), game.pose().place.in_mm())
  earlier = game.patches_at(game.ticks() - 120)
  var late = 0
  for index, patch in patches {
    if patch.place.in_mm().distance_to(here) > 25.0 { continue }
    pixel = own_pixel(patches, index, here) else continue
    expect is_exactly(drawn_on(tab, game, pixel), earlier[index].beneath)
    if patch.is_mismatched() { late += 1 }
  }

  expect late > 15
}

test "the ring holds the cloth that's under the chameleon, and so does a resting mouse's" {
  set_time_limit(2m)
  (tab, game) = played_with_page(1, :one, [stand(24), walk(250.0, 0.0, 24)])
  tab.point_at(css(".stage"), 455.0 - 60.0, 400.0 - 190.0)
  wait(200ms)
  var later = copy game
  play(edit later, [walk(250.0, 0.0, ticks_a_frame)])
  for reach in [Vector { x: 250.0 }, Vector { x: -60.0, y: -190.0 }] {
    here = later.pose().place.in_mm()
    for place in points_between(
      here - Vector { x: 28.0, y: 28.0 },
      here + Vector { x: 28.0, y: 20.0 },
    ) {
      color = plain_color_at(later, place) else continue
      expect is_cloth_of(drawn_on(tab, later, place + reach), color)
    }
  }
}

test "cloth that's past a seam or a fold is drawn as the rules have it" {
  set_time_limit(2m)

  // Each stretch is past the join, and clear of the picnic and the chameleon. The second would be
  // short of the fold if that leaned the other way.
  (number, stride, ticks, from, to) = each(
    (2, 260.0, 600, Vector { x: 1830.0, y: -40.0 }, Vector { x: 1980.0, y: 110.0 }),
    (3, 170.0, 660, Vector { x: 1465.0, y: 300.0 }, Vector { x: 1550.0, y: 385.0 }),
  )
  (tab, game) = played_with_page(number, :one, [stand(24), walk(stride, 0.0, ticks)])
  expect game.now().magpie.ticks_to_change(game.blanket) > 75
    and not game.now().magpie.gaze().is_watching

  var checked = 0
  for place in points_between(from, to) {
    color = plain_color_at(game, place) else continue
    expect game.blanket.cloth.panel_number_at(place.in_specks()) == 1
    expect is_cloth_of(drawn_on(tab, game, place), color)
    checked += 1
  }

  expect checked >= 10
}

test "all four panels of a blanket with three joins are drawn as the rules have them" {
  set_time_limit(2m)
  (tab, game) = played_with_page(5, :one, [stand(36)])

  // A pixel is still a millimeter, and the blanket's origin is now at (2075, 360).
  tab.resize(6500, 720)
  wait(200ms)
  var checked = [0; 4]
  for x in 1000..4400 by 23 {
    // This line is clear of the picnic, and each join is shaded for some 50 mm on both sides.
    place = Vector { x: F64(x) + 0.5, y: 335.5 }
    sides = [-60.0, 60.0].map(gap => {
      game.blanket.cloth.panel_number_at((place + Vector { x: gap }).in_specks())
    })

    if sides[0] != sides[1] { continue }
    color = plain_color_at(game, place) else continue
    expect is_cloth_of(tab.color_at(css(".stage"), 2075.0 + place.x, 360.0 + place.y), color)
    checked[sides[0]] += 1
  }

  expect checked.all(count => count >= 5)
}

test "the ring is green on a cruising stride, and past a seam neither it nor a mark is" {
  set_time_limit(2m)
  (tab, game) = played_with_page(2, :one, [stand(24), walk(260.0, 0.0, 180)])
  expect drawn_at(tab, 260.0, 49.0) == green
  wait(7400ms)
  expect text_of(tab, ".advice strong") == "Out of step"
  expect drawn_at(tab, 260.0, 49.0) == TestColor { r: 255, g: 250, b: 240, a: 255 }

  // The stride that it found was two repeats, and two of the new panel's would end here.
  expect game.found.size == 1 and drawn_at(tab, 340.0, 0.0) != green
}

test "the cloth is lit just where the magpie can see it" {
  set_time_limit(2m)
  (tab, game) = played_with_page(1, :one, [stand(24), walk(110.0, 0.0, 348)])
  gaze = game.now().magpie.gaze()
  var lit = 0, shaded = 0
  for place in points_between(Vector { x: 250.0, y: -85.0 }, Vector { x: 860.0, y: -95.0 }) {
    color = plain_color_at(game, place) else continue
    sightings = [-6.0, 6.0].count(x => gaze.can_see(place + Vector { x }, game.blanket))
    if sightings == 1 { continue }
    expect is_cloth_of(drawn_on(tab, game, place), color) == (sightings == 2)
    if sightings == 2 { lit += 1 } else { shaded += 1 }
  }

  expect lit >= 3 and shaded >= 3
}

test "the light stays on while the magpie lingers, though there's nothing left to see" {
  set_time_limit(2m)

  // A short step shows from tick 421 until tick 551.
  (tab, game) = played_with_page(1, :one, [stand(420), walk(220.0, 0.0, 12), stand(156)])
  gaze = game.now().magpie.gaze()
  expect text_of(tab, ".activity > :not(svg)") == "Watching|for 0.2 s more"
  edge = Vector.toward(gaze.facing + 0.65)
  rim = points_between(gaze.eye + edge * 100.0, gaze.eye + edge * 160.0)
  gold = TestColor { r: 255, g: 233, b: 160, a: 255 }
  expect rim.all(place => drawn_on(tab, game, place) == gold)
  wait(200ms)
  expect rim.all(place => drawn_on(tab, game, place) != gold)
}

// Whether bare lawn behind the hedge, where the magpie is facing, is as dark as some that it isn't.
// `walked` is how far along the blanket the chameleon is.
fn is_shaded_behind_hedge(tab: BrowserTab, walked: F64) -> Bool {
  shaded = drawn_at(tab, 2300.0 - walked, -150.0)
  shaded.g < 70
    and [130.0, 200.0, 310.0].all(right => drawn_at(tab, 2240.0 - walked, right) == shaded)
}

test "the light, and the warning of it, end at the home line and leave the lawn behind it shaded" {
  set_time_limit(2m)
  tab = open_game()
  steer(tab, [walk(220.0, 0.0, 816), stand(96), walk(30.0, 0.0, 60)])
  expect text_of(tab, ".activity > :not(svg)") == "Pecking|looks up in 0.1 s"
  expect is_shaded_behind_hedge(tab, 1711.0)

  // At tick 1,140 the chameleon is 7 mm short of the line, where the light has its red rim.
  wait(200ms * 14)
  expect text_of(tab, ".clock") == "19.0 s" and is_shaded_behind_hedge(tab, 1753.0)
  expect drawn_at(tab, 7.0, 190.0) == TestColor { r: 255, g: 107, b: 87, a: 255 }
  by_the_tail = Blanket(1).cloth.color_at(Vector { x: 1643.5, y: 70.5 }.in_specks())
  expect is_cloth_of(drawn_at(tab, -110.0, 70.0), by_the_tail)
}

test "the white dot is a cruising stride, and is marked in green once it has been found" {
  set_time_limit(2m)
  tab = open_game()
  wait(400ms)
  expect drawn_at(tab, 220.0, 0.0) == TestColor { r: 255, g: 250, b: 240, a: 255 }
  aim(tab, 220.0, 0.0)
  wait(2400ms)
  tab.press("space")
  wait(200ms)
  expect drawn_at(tab, 220.0, 0.0) == green
}

test "the chameleon glows only while the magpie sees it showing" {
  set_time_limit(2m)
  (ticks, is_seen) = each((156, false), (396, true))
  (tab, game) = played_with_page(1, :one, [stand(24), walk(55.0, 0.0, ticks)])
  expect game.now().mismatched > 0 and (game.now().spotted > 0) == is_seen
  flank = List.filled_by(6, x => game.pose().place.in_mm() + Vector { x: F64(x) - 2.5, y: -33.5 })
  looks = flank.filter_map(place => {
    is_cloth_of(drawn_on(tab, game, place), try plain_color_at(game, place))
  })

  expect looks.size > 0 and looks.all(is_cloth => is_cloth != is_seen)
}

test "the cloth is lit where either bird can see it, and not where the mate only will" {
  set_time_limit(2m)

  // At tick 360 the mate's warning is showing, at 384 both watch, and at 600 only the mate does.
  // The places have to include some in both birds' cones, in each alone, and in neither.
  (ticks, kinds) = each((360, 4), (384, 4), (600, 2))
  (tab, game) = played_with_page(2, :two, [stand(ticks)])
  gazes = game.now().gazes()
  warned = Gaze { ..gazes[1], is_watching: true }

  // These lines are clear of the chameleon, the picnic and the birds.
  places = points_between(Vector { x: 150.0, y: -150.0 }, Vector { x: 900.0, y: -60.0 })
    + points_between(Vector { x: 30.0, y: 80.0 }, Vector { x: 400.0, y: 170.0 })
  var found = Set<(Bool, Bool)>()
  for place in places {
    color = plain_color_at(game, place) else continue
    views = List.filled_by(8, way => {
      near = place + Vector.toward(F64(way) * 0.785) * 6.0
      (gazes + [warned]).map(gaze => gaze.can_see(near, game.blanket))
    })

    // A rim or a dashed warning is drawn along each edge.
    if views.any(view => view != views[0]) { continue }
    (by_first, by_mate, in_mates_cone) = (views[0][0], views[0][1], views[0][2])
    expect is_cloth_of(drawn_on(tab, game, place), color) == (by_first or by_mate)
    found.add((by_first, in_mates_cone))
  }

  expect found.size == kinds
}

test "the mate has its own color, and its own warning and rim" {
  set_time_limit(2m)
  tab = open_game(blanket: 2, magpies: :two)
  var game = Game(Blanket(2), magpies: :two)
  violet = TestColor { r: 220, g: 170, b: 255, a: 255 }
  for ticks in [372, 12] {
    play_with_page(tab, edit game, [stand(ticks)])
    mate = mate_at(game, game.ticks())
    expect drawn_on(tab, game, wing_of(mate)) == mates_wing_color

    // A warning is dashed, and a rim is solid.
    edge = Vector.toward(mate.facing - 0.65)
    along = points_between(mate.place() + edge * 200.0, mate.place() + edge * 290.0)
      .map(place => drawn_on(tab, game, place))
    if mate.gaze().is_watching {
      expect along.all(color => color == violet)
    } else {
      expect 8 <= along.count(color => color.r > 200) <= 22
    }
  }
}

// Cruises up the second blanket on a phone.
fn cruise_on_phone(tab: BrowserTab, frames: Int) {
  tab.finger_down(css(".stage"), 180.0, 350.0)
  tab.finger_up()
  wait(200ms * frames)
}

test "a bird that's behind a panel or off the screen gets a marker, which says if it's watching" {
  set_time_limit(2m)
  tab = open_game(blanket: 2, magpies: :two, is_phone: true)
  cruise_on_phone(tab, 10)
  expect tab.count(css(".marker")) == 0

  // The mate's melon is 77 pixels right of the middle, and has gone behind the coach by tick 372.
  wait(200ms * 21)
  expect tab.count(css(".marker")) == 1 and tab.is_visible(role(:img, "The mate, not watching"))
  wait(200ms)
  (marker, coach) =
    (tab.bounding_box(role(:img, "The mate, watching")), tab.bounding_box(css(".coach")))
  expect (marker.x + 17.0).is_near(257.0, 0.5) and (marker.y + 17.0).is_near(coach.y - 28.0, 0.5)

  // By tick 600 the mate is off the bottom, and the first is flying off the top.
  wait(200ms * 18)
  (first, mate) = (
    tab.bounding_box(role(:img, "The first magpie, not watching")),
    tab.bounding_box(role(:img, "The mate, watching")),
  )
  expect first.y < 150.0 and mate.y > 600.0
  expect tab.bounding_boxes(css(".panel"))
    .all(box => not box.overlaps(first) and not box.overlaps(mate))

  tab.click("Pause")
  tab.click("All blankets")
  wait(200ms)
  expect tab.count(css(".marker")) == 0
}

test "one magpie gets no marker" {
  set_time_limit(2m)
  tab = open_game(blanket: 2, is_phone: true)
  cruise_on_phone(tab, 50)
  expect text_of(tab, ".pace") == "13.0 cm/s, ahead" and tab.count(css(".marker")) == 0
}
