// What a press on a button does, and doesn't do, to a crossing.
import test_tabs { BrowserTab, css, wait }
import ./playing {
  aim, middle_of, next_pace, open_game, open_title, press_at, press_twice, slide_up, text_of, touch,
}
import ./rules/units { Vector }

with test_tabs

test "a double click on Carry on keeps the stride" {
  set_time_limit(2m)
  tab = open_game()
  wait(400ms)
  aim(tab, 220.0, 0.0)
  wait(6s)
  tab.click("Pause")
  expect text_of(tab, ".clock") == "6.4 s"
  tab.set_frame_rate(10)
  press_twice(tab, middle_of(tab.bounding_box("Carry on")))
  wait(3600ms)
  expect text_of(tab, ".clock") == "10.1 s" and text_of(tab, ".pace") == "11.0 cm/s, ahead"
  expect text_of(tab, ".advice strong") == "Cruising" and text_of(tab, ".amount") == "0%"
}

test "a double click or tap on Play doesn't set off, but a press there a second later does" {
  is_finger = each(false, true)
  tab = open_title(is_phone: is_finger)
  play = middle_of(tab.bounding_box("Play blanket 1"))
  press_twice(tab, play, is_finger: is_finger)
  wait(1s)
  expect text_of(tab, ".pace") == "Standing still"
  press_at(tab, play, is_finger: is_finger)
  expect next_pace(tab) != "Standing still"
}

test "a press elsewhere steers straight after Play" {
  tab = open_game()
  wait(120ms)
  aim(tab, 220.0, 0.0)
  expect next_pace(tab) == "11.0 cm/s, ahead"
}

test "a double click at the top of Stop stops, though the coach's words get shorter in between" {
  tab = open_game(is_phone: true)
  tab.resize(320, 568)
  press_at(tab, Vector { x: 160.0, y: 310.0 })
  wait(200ms)
  expect text_of(tab, ".advice strong") == "Out of step"
  top = middle_of(tab.bounding_box("Stop")) - Vector { y: 20.0 }
  press_at(tab, top)
  expect next_pace(tab) == "Standing still"
  press_at(tab, top)
  expect next_pace(tab) == "Standing still"
}

type Scene = title | crossing | pause | caught | home

// Every scene but the title is reached by walking straight ahead.
fn go_to(tab: BrowserTab, scene: Scene) {
  tab.visit("/")
  if scene == :title { return tab.type("Blanket number", "77") }
  tab.click("Blanket 1")
  aim(tab, if scene == :caught { 55.0 } else { 220.0 }, 0.0)
  wait(600ms)
  if scene == :pause { tab.click("Pause") }
  if scene is :crossing | :pause { return }

  // A small canvas is quick to draw this many times.
  tab.resize(200, 150)
  wait(if scene == :caught { 12s } else { 16s })
  tab.resize(1300, 800)
  expect tab.is_visible(if scene == :caught { "The magpie got you" } else { "Next blanket" })
}

test "no button on any screen aims the ring when it's pressed twice" {
  set_time_limit(4m)
  (scene, is_finger) = (each(Scene.all), each(false, true))
  tab = open_title()
  go_to(tab, scene)
  for index, box in tab.bounding_boxes(
    css(if scene == :pause { "dialog button" } else { "button" })
  ) {
    if index > 0 { go_to(tab, scene) }
    press_twice(tab, middle_of(box), is_finger: is_finger)

    // A crossing either goes on or begins afresh, and the title has no stride.
    expect next_pace(tab) is "11.0 cm/s, ahead" | "Standing still" | ""
  }
}

// Presses a place, holds it until any double click is long over, and drags it down the screen.
fn drag_from(tab: BrowserTab, place: Vector, is_finger: Bool) {
  if is_finger {
    touch(tab, place)
    wait(600ms)
    tab.finger_move(css(".stage"), place.x, place.y + 60.0)
    return tab.finger_up()
  }

  tab.point_at(css(".stage"), place.x, place.y)
  tab.pointer_down()
  wait(600ms)
  tab.point_at(css(".stage"), place.x, place.y + 60.0)
  tab.pointer_up()
}

test "after Start over, a press or a drag steers unless it's within half a second and 30 pixels" {
  set_time_limit(3m)
  (is_finger, is_drag) = (each(false, true), each(false, true))
  tab = open_game(is_phone: true)
  var direction = 0.0
  for delay in [120ms, 495ms, 505ms] {
    for gap in [0.0, 29.0, 31.0] {
      tab.press("p")
      button = middle_of(tab.bounding_box("Start over"))
      press_at(tab, button, is_finger: is_finger)
      wait(delay)
      direction += 2.4
      place = button + Vector.toward(direction) * gap
      if is_drag {
        drag_from(tab, place, is_finger)
      } else {
        press_at(tab, place, is_finger: is_finger)
      }

      expect (next_pace(tab) == "Standing still") == (delay <= 500ms and gap <= 30.0)
    }
  }
}

test "Stop stays where it is, whatever the coach says" {
  set_time_limit(2m)
  tab = open_game(is_phone: true)
  (width, height) = each((320, 568), (360, 800), (650, 800), (568, 320))
  tab.resize(width, height)
  stop = tab.bounding_box("Stop")
  var told = Set<Text>()
  for frame in 0..24 {
    if frame == 1 {
      for key in ["left", "down"] { tab.key_down(key) }
    }

    if frame == 11 { tab.press("space") }
    wait(200ms)
    told.add(text_of(tab, ".advice strong"))
    expect tab.bounding_box("Stop") == stop
  }

  expect ["Hidden", "Out of step", "Blocked", "Stopping"].all(title => told.has(title))
}

// Slides one finger to 5.5 cm/s, and keeps it there while another taps a button.
fn tap_while_sliding(label: Str) -> BrowserTab {
  tab = open_game(is_phone: true)
  wait(1s)
  slide_up(tab, Vector { x: 100.0, y: 600.0 }, 55.0)
  expect next_pace(tab) == "5.5 cm/s, ahead"
  touch(tab, middle_of(tab.bounding_box(label)), finger: 2)
  tab.finger_up(finger: 2)
  tab
}

test "Stop answers a second finger, and the first then does nothing more" {
  tab = tap_while_sliding("Stop")
  expect next_pace(tab) == "Standing still"
  tab.finger_move(css(".stage"), 100.0, 490.0)
  tab.finger_up()
  expect next_pace(tab) == "Standing still"
}

test "Pause answers a second finger, and the first then does nothing more" {
  tab = tap_while_sliding("Pause")
  wait(600ms)
  expect tab.is_visible("Carry on")
  tab.finger_move(css("dialog"), 100.0, 400.0)
  tab.finger_up()
  wait(600ms)
  expect text_of(tab, ".clock") == "1.2 s"
  tab.tap("Carry on")
  expect next_pace(tab) == "5.5 cm/s, ahead"
}

test "the sound button answers a second finger, and the first goes on steering" {
  tab = tap_while_sliding("Turn sound off")
  expect next_pace(tab) == "5.5 cm/s, ahead" and tab.is_visible("Turn sound on")
  tab.finger_move(css(".stage"), 100.0, 490.0)
  expect next_pace(tab) == "11.0 cm/s, ahead"
}

// What other fingers do during a tap on a button.
type Company = alone | resting | arriving | leaving | two_more | on_the_tools

fn tap_in(company: Company, tab: BrowserTab, label: Str) {
  (button, edge) = (middle_of(tab.bounding_box(label)), Vector { x: 4.0, y: 300.0 })
  if company is :resting | :leaving | :two_more { touch(tab, edge, finger: 2) }
  if company == :two_more { touch(tab, edge + Vector { y: 80.0 }, finger: 3) }
  if company == :on_the_tools { touch(tab, Vector { x: 300.0, y: 9.0 }, finger: 2) }
  touch(tab, button)
  if company == :arriving { touch(tab, edge, finger: 2) }
  if company == :leaving { tab.finger_up(finger: 2) }
  tab.finger_up()
  if company is not :alone | :leaving { tab.cancel_touch() }
  wait(600ms)
}

test "each button of a crossing answers a tap once, whatever other fingers are doing" {
  set_time_limit(2m)
  company = each(Company.all)
  tab = open_game(is_phone: true)
  tap_in(company, tab, "Turn sound off")
  expect tab.is_visible("Turn sound on")
  press_at(tab, Vector { x: 180.0, y: 425.0 })
  expect next_pace(tab) == "5.5 cm/s, ahead"
  tap_in(company, tab, "Stop")
  expect text_of(tab, ".pace") == "Standing still"
  tap_in(company, tab, "Pause")
  expect tab.is_visible("Carry on")
}

test "each button of the pause and the finish answers a tap while a thumb is on the blanket" {
  set_time_limit(2m)
  (scene, label) = each(
    (Scene.pause, "Carry on"),
    (Scene.pause, "Start over"),
    (Scene.pause, "All blankets"),
    (Scene.home, "Next blanket"),
    (Scene.home, "Try again"),
    (Scene.home, "All blankets"),
  )
  tab = open_title()
  go_to(tab, scene)
  tap_in(:resting, tab, label)
  expect tab.count(css("dialog, .finish")) == 0
}

test "a second finger's double tap on Pause leaves the game paused" {
  tab = open_game(is_phone: each(false, true))
  touch(tab, Vector { x: 4.0, y: 300.0 }, finger: 2)
  press_twice(tab, middle_of(tab.bounding_box("Pause")), is_finger: true)
  tab.finger_up(finger: 2)
  expect tab.is_visible("Carry on")
}

test "a second finger that slides off a button, or that the browser takes back, presses nothing" {
  tab = open_game(is_phone: true)
  touch(tab, Vector { x: 4.0, y: 300.0 })
  touch(tab, middle_of(tab.bounding_box("Pause")), finger: 2)
  tab.finger_move(css(".stage"), 330.0, 200.0, finger: 2)
  tab.finger_up(finger: 2)
  touch(tab, middle_of(tab.bounding_box("Pause")), finger: 2)
  tab.cancel_touch()
  expect not tab.is_visible("Carry on")
}
