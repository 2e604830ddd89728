import test_tabs { BrowserTab, becomes_true, css, wait }
import ./playing { aim, drawn_at, is_cloth_of, open_game, press_at, slide_up, steer, text_of }
import ./rules/blanket { Blanket }
import ./rules/magpie { Magpies }
import ./rules/moves { stand, walk }
import ./rules/units { Vector }

with test_tabs

test "the magpie's gauge counts down to each look, and a still chameleon leaves it calm" {
  set_time_limit(2m)
  tab = open_game()
  wait(400ms)
  expect text_of(tab, ".activity > :not(svg)") == "Pecking|looks up in 5.6 s"
  wait(7s)
  expect text_of(tab, ".activity > :not(svg)") == "Watching|for 1.6 s more"
  expect text_of(tab, ".amount") == "0%" and text_of(tab, ".clock") == "7.4 s"
}

test "moving out of step under its eye raises suspicion, which fades while it pecks" {
  set_time_limit(2m)
  tab = open_game()
  wait(400ms)
  aim(tab, 110.0, 0.0)
  wait(7s)
  expect text_of(tab, ".activity strong") == "Watching" and text_of(tab, ".amount") == "0%"
  aim(tab, 55.0, 0.0)
  wait(1400ms)
  expect text_of(tab, ".activity strong") == "It sees you!"

  // It lingers for a second, and has looked away by tick 612.
  wait(1400ms)
  alarmed = suspicion_in(tab)
  expect share_along(tab, ".bar", ".bar span").is_near(F64(alarmed) / 100.0, 0.01)
  wait(2s)

  // It calms by 60 of 80,000 in each tick.
  expect alarmed > 20 and suspicion_in(tab) == alarmed - 9
}

// How far along an element its part ends.
fn share_along(tab: BrowserTab, whole: Str, part: Str) -> F64 {
  (outer, inner) = (tab.bounding_box(css(whole)), tab.bounding_box(css(part)))
  (inner.x + inner.width - outer.x) / outer.width
}

fn suspicion_in(tab: BrowserTab) -> Int {
  text_of(tab, ".amount").trim_chars("%").to_int() else panic("the suspicion isn't a percentage")
}

test "a slanting cruise reaches the first fly" {
  set_time_limit(2m)
  tab = open_game()
  wait(400ms)
  expect text_of(tab, ".flies") == "0/3"
  aim(tab, 220.0, 0.0)
  wait(3s)
  aim(tab, 110.0, 110.0)
  wait(3s)
  expect text_of(tab, ".flies") == "1/3"

  // It's at x = 695, and home is at 1,760. The marker's edge is 6 of 230 pixels past its middle.
  expect share_along(tab, ".way", ".walker").is_near(695.0 / 1760.0 + 6.0 / 230.0, 0.01)

  // The fly was at (740, 277.5), and the chameleon has come 165 mm to the right. Only cloth is
  // left.
  beneath = Blanket(1).cloth.color_at(Vector { x: 740.5, y: 277.5 }.in_specks())
  expect is_cloth_of(drawn_at(tab, 45.0, 112.0), beneath)
}

test "the coach warns of a seam on the way back to it" {
  set_time_limit(2m)
  tab = open_game(blanket: 2)
  steer(tab, [walk(260.0, 0.0, 780), stand(420), walk(-170.0, 0.0, 192)])
  expect text_of(tab, ".advice > *")
    == "Cruising|There's a seam ahead, with a new speed past it. Cross it unwatched."
}

test "the lookout treats two magpies as one watch" {
  set_time_limit(2m)
  tab = open_game(blanket: 6, magpies: :two)
  wait(5s)
  expect text_of(tab, ".activity > :not(svg)") == "Watching|for 7.3 s more"
  wait(7s)
  expect text_of(tab, ".activity > :not(svg)") == "Watching|for 0.3 s more"

  // Five more frames, of four ticks each, make 740.
  tab.set_frame_rate(15)
  wait(340ms)
  expect text_of(tab, ".activity > :not(svg)") == "Pecking|looks up in 3.0 s"
  expect text_of(tab, ".advice span").ends_with("Set off once both birds look away.")
  expect text_of(tab, ".clock") == "12.3 s" and text_of(tab, ".amount") == "0%"
}

test "the lookout counts the extra second once the magpie lingers" {
  set_time_limit(2m)
  tab = open_game()
  wait(8400ms)
  aim(tab, 220.0, 0.0)

  // These are ticks 528, 540, 588 and 600.
  for (frames, told) in [
    (2, "It sees you!|for 0.2 s more"),
    (1, "It sees you!|for 1.0 s more"),
    (4, "It sees you!|for 0.2 s more"),
    (1, "Flying|looks up in 6.3 s"),
  ] {
    wait(200ms * frames)
    expect text_of(tab, ".activity > :not(svg)") == told
  }
}

// Whether each of the lookout's words and figures is inside its panel, and that's clear of the
// rest.
fn expect_lookout_to_fit(tab: BrowserTab) {
  panel = tab.bounding_box(css(".lookout"))
  for part in tab.bounding_boxes(css(".lookout p > *")) {
    expect panel.x <= part.x and part.x + part.width <= panel.x + panel.width - 4.0
    expect panel.y <= part.y and part.y + part.height <= panel.y + panel.height
  }

  expect not tab.overflows_horizontally(css(".lookout, .lookout p, .lookout p > :not(svg)"))
  expect tab.bounding_boxes(css(".route, .tools, .coach")).all(other => not other.overlaps(panel))
}

test "on a screen 320 pixels wide, the lookout shows all of its countdown and percentage" {
  set_time_limit(2m)
  tab = open_game(magpies: :two, is_phone: true)
  tab.resize(320, 568)
  wait(600ms)
  expect text_of(tab, ".activity").contains("5.4 s") and text_of(tab, ".amount") == "0%"
  expect_lookout_to_fit(tab)
  wait(5400ms)
  slide_up(tab, Vector { x: 100.0, y: 400.0 }, 35.0)
  tab.set_frame_rate(10)
  wait(1500ms)
  expect text_of(tab, ".clock") == "7.5 s" and text_of(tab, ".activity strong") == "It sees you!"
  expect text_of(tab, ".activity").contains("3.8 s") and 40 < suspicion_in(tab) < 50
  expect_lookout_to_fit(tab)
}

// The gauges are laid out anew past 640 and 800 pixels wide, and on a low screen.
const widths = [320, 344, 360, 375, 390, 640, 641, 700, 801]

test "whatever the lookout says, it fits any screen from 320 pixels each way" {
  set_time_limit(3m)
  magpies = each(Magpies.all)
  tab = open_game(blanket: 9999, magpies: magpies, is_phone: true)

  // The magpie only flies to keep ahead of a chameleon that has moved.
  press_at(tab, Vector { x: 180.0, y: 330.0 })
  wait(1s)
  tab.press("space")
  for told in ["Pecking", "Watching", "Flying", "It sees you!", "100%"] {
    // The first magpie's flight is over before its mate looks away.
    if told == "Flying" and magpies == :two { continue }
    if told == "It sees you!" {
      expect becomes_true(10s, () => tab.is_visible("Watching"))
      slide_up(tab, Vector { x: 100.0, y: 200.0 }, 12.0)
    }

    expect becomes_true(20s, () => tab.has_text(css(".lookout"), told))
    for width in widths {
      for height in [320, 800] {
        tab.resize(width, height)
        expect_lookout_to_fit(tab)
        expect tab.bounding_boxes(css(".tools button"))
          .all(box => box.width == 44.0 and box.height == 44.0)
      }
    }

    tab.resize(320, 320)
  }
}
