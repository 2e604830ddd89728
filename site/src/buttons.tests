// A button answers a tap whatever other fingers are down.
import test_tabs { BrowserTab, css, wait }
import ./playing {
  Scene, go_to, middle_of, next_pace, open_game, open_title, press_at, slide_up, text_of, touch,
}
import ./rules/units { Vector }

with test_tabs

// Slides one finger to 5.5 cm/s, and keeps it there while another taps a button.
fn tap_while_sliding(label: Str) -> BrowserTab {
  tab = open_game(is_phone: true)
  wait(1s)
  slide_up(tab, Vector { x: 100.0, y: 600.0 }, 55.0)
  expect next_pace(tab) == "5.5 cm/s, ahead"
  touch(tab, middle_of(tab.bounding_box(label)), finger: 2)
  tab.finger_up(finger: 2)
  tab
}

test "Stop answers a second finger, and the first then does nothing more" {
  tab = tap_while_sliding("Stop")
  expect next_pace(tab) == "Standing still"
  tab.finger_move(css(".stage"), 100.0, 490.0)
  tab.finger_up()
  expect next_pace(tab) == "Standing still"
}

test "Pause answers a second finger, and the first then does nothing more" {
  tab = tap_while_sliding("Pause")
  wait(600ms)
  expect tab.is_visible("Carry on")
  tab.finger_move(css("dialog"), 100.0, 400.0)
  tab.finger_up()
  wait(600ms)
  expect text_of(tab, ".clock") == "1.2 s"
  tab.tap("Carry on")
  expect next_pace(tab) == "5.5 cm/s, ahead"
}

test "the sound button answers a second finger, and the first goes on steering" {
  tab = tap_while_sliding("Turn sound off")
  expect next_pace(tab) == "5.5 cm/s, ahead" and tab.is_visible("Turn sound on")
  tab.finger_move(css(".stage"), 100.0, 490.0)
  expect next_pace(tab) == "11.0 cm/s, ahead"
}

// What other fingers do during a tap on a button.
type Company = alone | resting | arriving | leaving | two_more | on_the_tools

fn tap_in(company: Company, tab: BrowserTab, label: Str) {
  (button, edge) = (middle_of(tab.bounding_box(label)), Vector { x: 4.0, y: 300.0 })
  if company is :resting | :leaving | :two_more { touch(tab, edge, finger: 2) }
  if company == :two_more { touch(tab, edge + Vector { y: 80.0 }, finger: 3) }
  if company == :on_the_tools { touch(tab, Vector { x: 300.0, y: 9.0 }, finger: 2) }
  touch(tab, button)
  if company == :arriving { touch(tab, edge, finger: 2) }
  if company == :leaving { tab.finger_up(finger: 2) }
  tab.finger_up()
  if company is not :alone | :leaving { tab.cancel_touch() }
  wait(600ms)
}

test "each button of a crossing answers a tap once, whatever other fingers are doing" {
  set_time_limit(2m)
  company = each(Company.all)
  tab = open_game(is_phone: true)
  tap_in(company, tab, "Turn sound off")
  expect tab.is_visible("Turn sound on")
  press_at(tab, Vector { x: 180.0, y: 425.0 })
  expect next_pace(tab) == "5.5 cm/s, ahead"
  tap_in(company, tab, "Stop")
  expect text_of(tab, ".pace") == "Standing still"
  tap_in(company, tab, "Pause")
  expect tab.is_visible("Carry on")
}

test "each button of the pause and the finish answers a tap while a thumb is on the blanket" {
  set_time_limit(2m)
  (scene, label) = each(
    (Scene.pause, "Carry on"),
    (Scene.pause, "Start over"),
    (Scene.pause, "All blankets"),
    (Scene.home, "Next blanket"),
    (Scene.home, "Try again"),
    (Scene.home, "All blankets"),
  )
  tab = open_title()
  go_to(tab, scene)
  tap_in(:resting, tab, label)
  expect tab.count(css("dialog, .finish")) == 0
}

test "a second finger that slides off a button, or that the browser takes back, presses nothing" {
  tab = open_game(is_phone: true)
  touch(tab, Vector { x: 4.0, y: 300.0 })
  touch(tab, middle_of(tab.bounding_box("Pause")), finger: 2)
  tab.finger_move(css(".stage"), 330.0, 200.0, finger: 2)
  tab.finger_up(finger: 2)
  touch(tab, middle_of(tab.bounding_box("Pause")), finger: 2)
  tab.cancel_touch()
  expect not tab.is_visible("Carry on")
}
