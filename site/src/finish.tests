import test_tabs { BrowserTab, TestColor, css, wait }
import ./playing {
  aim, is_against_two, mates_wing_color, open_game, open_title, play_with_page, played_with_page,
  steer, text_of, wing_of,
}
import ./rules/blanket { Blanket }
import ./rules/game { Game }
import ./rules/moves { stand, walk }
import ./rules/samples { mate_at, peak_of }

with test_tabs

const invisible = TestColor { r: 92, g: 225, b: 200, a: 255 }
const white = TestColor { r: 255, g: 255, b: 255, a: 255 }

// The color of the finish's picture at a place on the first blanket. The picture is 1,000 mm from
// top to bottom, fills the room above the panel, and has `middle` halfway across.
fn drawn_along(tab: BrowserTab, x: F64, y: F64 = 0.0, middle: F64 = 965.0) -> TestColor {
  room = tab.bounding_box(css(".finish")).y
  tab.color_at(css(".stage"), 650.0 + (x - middle) * room / 1000.0, room * (0.5 + y / 1000.0))
}

fn percent_showing_at(game: Game, tick: Size) -> Text {
  patches = game.patches_at(tick)
  (100.0 * F64(patches.count(it => it.shown != it.beneath)) / F64(patches.size)).ceil().to_fixed(0)
}

// The back shows its late colors, under the finish's 25% of dark blue.
fn expect_replayed_skin(tab: BrowserTab, game: Game, tick: Size) {
  wait(200ms)
  (patches, here) = (game.patches_at(tick), game.skin.poses[tick].place.in_mm())
  var checked = 0
  for patch in patches {
    place = patch.place.in_mm()
    around = patches.filter(other => other.place.in_mm().distance_to(place) < 7.0)
    if (place.x - here.x).abs() > 25.0 or place.y.abs() > 12.0 { continue }
    if not patch.is_mismatched() or around.any(other => other.shown != patch.shown) { continue }
    drawn = drawn_along(tab, place.x, y: place.y)
    for (got, shown, blue) in [
      (drawn.r, patch.shown.red, 10),
      (drawn.g, patch.shown.green, 14),
      (drawn.b, patch.shown.blue, 30),
    ] {
      expect F64(got).is_near(0.75 * F64(shown) + 0.25 * F64(blue), 2.0)
    }

    checked += 1
  }

  expect checked >= 3
}

test "a cruise gets home, and the finish shows where it was visible" {
  set_time_limit(2m)
  (tab, game) = played_with_page(1, :one, [stand(24), walk(220.0, 0.0, 1020)])
  expect text_of(tab, "h1") == "Safe in the hedge"

  // After 0.4 s of standing, it's 1,560 mm at 110 mm a second, in steps of 27.5 mm. The first eight
  // steps take two seconds.
  expect text_of(tab, ".results dd") == "14.6 s|14.6 s|49 of 57|0%|1|0 of 3"
  expect text_of(tab, ".won strong") == "Unnoticed|Smooth"
  expect text_of(tab, ".medals small")
    == "Keep suspicion to 20%|Make 40% of your steps invisible|Eat every fly"
  early = drawn_along(tab, 200.0 + 4.0 * 27.5)
  expect early.r == 255 and early.g < 130
  expect drawn_along(tab, 200.0 + 30.0 * 27.5) == invisible

  tab.type("Replay", "420")
  expect text_of(tab, ".moment") == "At 7.0 s, 0% showing and 0% seen"

  // The trail makes way for the chameleon, which was at x = 926 then.
  wait(200ms)
  expect drawn_along(tab, 200.0 + 30.0 * 27.5) != invisible
  expect drawn_along(tab, 200.0 + 40.0 * 27.5) == invisible

  // At tick 54 the back still shows the cloth where it started.
  tab.type("Replay", "54")
  expect text_of(tab, ".moment") == "At 0.9 s, {percent_showing_at(game, 54)}% showing and 0% seen"
  expect_replayed_skin(tab, game, 54)

  tab.press_in("Next blanket", "enter")
  wait(400ms)
  expect text_of(tab, ".route strong") == "Blanket 2" and text_of(tab, ".pace") == "Standing still"

  tab.visit("/")
  expect tab.is_visible("Play blanket 2") and text_of(tab, ".best small") == "14.6 s"
  expect tab.count(css(".best svg")) == 2
}

test "a slower crossing has its own figures, and adds its medal to that blanket's record" {
  set_time_limit(2m)
  tab = open_title()
  tab.store(:local, "chameleon-records", `{"bests":[[2,{"ticks":1800,"medals":["unnoticed"]}]]}`)
  tab.reload()
  wait(400ms)
  tab.click("Blanket 2")

  // It's seen as it stops by a fly, waits for the magpie to look away, and cruises over the seam.
  var game = Game(Blanket(2))
  play_with_page(tab, edit game, [
    stand(24), walk(260.0, -130.0, 108), walk(260.0, 0.0, 72), stand(336), walk(260.0, 130.0, 108),
    walk(260.0, 0.0, 312), walk(170.0, 0.0, 1032),
  ])

  expect game.ticks() == 1920 and game.now().suspicion == 0
  expect peak_of(game) == 33_223
  expect text_of(tab, ".results dd") == "32.0 s|30.0 s|49 of 102|42%|2|1 of 3"
  expect text_of(tab, ".won strong") == "Smooth"

  // Just past the seam, the magpie sees only some of the patches that show. There are 514 in all.
  expect (game.moments[966].mismatched, game.moments[966].spotted) == (347, 120)
  tab.type("Replay", "966")
  expect text_of(tab, ".moment") == "At 16.1 s, 68% showing and 24% seen"

  tab.visit("/")
  expect tab.is_visible("Play blanket 1") and text_of(tab, ".best small") == "30.0 s"
  expect tab.count(css(".best svg")) == 2
}

test "walking out of step is caught, and trying again starts afresh" {
  set_time_limit(2m)
  (tab, game) = played_with_page(1, :one, [stand(24), walk(55.0, 0.0, 720)])
  expect text_of(tab, "h1") == "The magpie got you" and not tab.is_visible("Next blanket")
  expect tab.texts(css(".results dd"))[2..] == ["100%", "0", "0 of 3"]
    and text_of(tab, ".tip").starts_with("You were out of step.")
  expect tab.count(css(".won")) == 0

  // It was caught at x = 430, and was first seen at 354. The picture runs from -90 to 1,330.
  showing = percent_showing_at(game, game.ticks())
  expect text_of(tab, ".moment") == "At 8.8 s, {showing}% showing and {showing}% seen"
  expect drawn_along(tab, 411.0, y: 19.5, middle: 620.0) == white
  expect drawn_along(tab, 253.0, y: 19.5, middle: 620.0) != white

  // Pressing the trail doesn't set the next crossing's stride.
  aim(tab, 100.0, -200.0)
  tab.click("Try again")
  wait(1s)
  expect text_of(tab, ".route strong") == "Blanket 1" and text_of(tab, ".clock") == "1.0 s"
  expect text_of(tab, ".amount") == "0%" and text_of(tab, ".pace") == "Standing still"

  tab.visit("/")
  expect tab.is_visible("Play blanket 1") and tab.count(css(".best")) == 0
}

test "the tip goes by what the chameleon was doing as it was caught" {
  set_time_limit(2m)
  (stops, time, tip) = each(
    (true, "8.8 s", "Stopping shows for two seconds too."),
    (false, "9.0 s", "You had the right stride"),
  )
  tab = open_game()
  steer(tab, [walk(55.0, 0.0, 480)])
  if stops { tab.press("space") } else { aim(tab, 220.0, 0.0) }
  wait(2400ms)
  expect tab.texts(css(".results dd"))[0] == time and text_of(tab, ".tip").starts_with(tip)
}

// Some pixels from all over the canvas.
fn picture_in(tab: BrowserTab) -> List<TestColor> {
  List.filled_by(60, index => {
    tab.color_at(css(".stage"), 20.0 + 21.0 * F64(index), 20.0 + F64(index * 97 % 760))
  })
}

// The picture just after the finish shows, at 15.4 s, and two seconds later.
fn pictures_of_finish(reduces_motion: Bool) -> (List<TestColor>, List<TestColor>) {
  tab = open_game()
  tab.set_reduced_motion(reduces_motion)
  steer(tab, [walk(220.0, 0.0, 924)])
  expect text_of(tab, "h1") == "Safe in the hedge"
  first = picture_in(tab)
  wait(2s)
  last = picture_in(tab)
  tab.close()
  (first, last)
}

test "the finish's picture glides into place, or with reduced motion is there at once" {
  set_time_limit(3m)
  (at_once, later) = pictures_of_finish(true)
  (gliding, arrived) = pictures_of_finish(false)
  expect at_once == later and gliding != later and arrived == later
}

test "holding Space to stop, too late, doesn't skip the finish" {
  set_time_limit(2m)
  tab = open_game()
  wait(400ms)
  aim(tab, 55.0, 0.0)
  wait(8s)
  tab.key_down("space")
  wait(2s)
  expect tab.is_focused("Try again")
  tab.key_repeat("space")
  tab.key_up("space")
  expect text_of(tab, "h1") == "The magpie got you"
}

const saved_before_the_mate = `{"bests":[[1,{"ticks":1168,"medals":["smooth"]}]]}`

// Each lesson's best time, and then all of their medals.
fn bests_on_title(tab: BrowserTab) -> (Text, Int) {
  (text_of(tab, ".best small"), tab.count(css(".best svg")))
}

test "a crossing against two has its own record, and leaves the one that was saved before" {
  set_time_limit(2m)
  tab = open_title()
  tab.store(:local, "chameleon-records", saved_before_the_mate)
  tab.reload()
  wait(400ms)
  expect tab.is_visible("Play blanket 2") and bests_on_title(tab) == ("19.5 s", 1)
  tab.click("Two magpies")
  expect bests_on_title(tab) == ("", 0)
  tab.click("Play blanket 1")
  aim(tab, 220.0, 0.0)
  wait(16s)
  expect tab.texts(css(".results dd"))[..3] == ["14.2 s", "38 s", "14.2 s"]
  expect tab.texts(css(".results dt"))[..3] == ["Time", "Par", "Best time"]
  expect text_of(tab, ".won strong") == "Unnoticed|Smooth|Two for joy"
  expect tab.stored(:local, "chameleon-records") == saved_before_the_mate
  tab.click("Next blanket")
  expect is_against_two(tab) and tab.address() == "/?blanket=2&magpies=2"

  tab.reload()
  expect bests_on_title(tab) == ("14.2 s", 3)
  tab.click("One magpie")
  expect bests_on_title(tab) == ("19.5 s", 1)
  expect tab.attribute(css(".best svg"), "aria-label") == "Smooth"
}

test "a crossing against one neither shows nor changes a record against two" {
  set_time_limit(2m)
  tab = open_game()
  wait(400ms)
  against_two = `{"bests":[[1,{"ticks":700,"medals":[]}]]}`
  tab.store(:local, "chameleon-records-two", against_two)
  aim(tab, 220.0, 0.0)
  wait(16s)
  expect tab.texts(css(".results dd"))[..2] == ["14.6 s", "14.6 s"]
  expect tab.stored(:local, "chameleon-records-two") == against_two
}

test "the clock and the finish say when par has been missed" {
  set_time_limit(2m)
  tab = open_game(magpies: :two)
  tab.set_frame_rate(4)
  wait(24s)
  aim(tab, 220.0, 0.0)
  wait(13s)
  expect text_of(tab, ".par") == "par 38 s" and tab.count(css(".missed")) == 0
  wait(1500ms)
  expect tab.count(css(".par.missed")) == 1
  wait(2s)
  expect tab.texts(css(".results dt"))[1] == "Par (missed)"
  expect text_of(tab, ".won strong") == "Unnoticed|Smooth" and tab.count(css(".medals li")) == 4
}

test "the replay has the mate, and counts what either bird saw" {
  set_time_limit(2m)
  (tab, game) =
    played_with_page(1, :two, [stand(540), walk(300.0, 0.0, 60), stand(144), walk(220.0, 0.0, 960)])

  // The first has looked away by tick 600, and the mate sees all that shows.
  seen = (100 * game.moments[600].spotted).ceil_div(514)
  tab.type("Replay", "600")
  wait(200ms)
  expect seen > 0 and text_of(tab, ".moment").ends_with(" and {seen}% seen")
  wing = wing_of(mate_at(game, 600))
  expect drawn_along(tab, wing.x, y: wing.y) == mates_wing_color
}

test "jumping the gun loses Unnoticed, and the replay has the light on while the magpie lingers" {
  set_time_limit(2m)
  tab = open_game()
  wait(8400ms)
  aim(tab, 220.0, 0.0)
  wait(17s)
  expect text_of(tab, ".won strong") == "Smooth"

  // This cloth is outside the light, so it's shaded until the magpie looks away at tick 600.
  shades = [539, 540, 599, 600].map(tick => {
    tab.type("Replay", "{tick}")
    wait(200ms)
    drawn = drawn_along(tab, 1500.0, y: 350.0)
    drawn.r + drawn.g + drawn.b
  })

  expect shades[1] == shades[0] and shades[2] == shades[0] and shades[3] > shades[0]
}
