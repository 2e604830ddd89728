// A double click or tap on a button never steers.
import test_tabs { BrowserTab, css, wait }
import ./playing {
  Scene, aim, go_to, middle_of, next_pace, open_game, open_title, press_at, text_of, touch,
}

with test_tabs

// Presses a place twice, as a person's double click or double tap does.
fn press_twice(tab: BrowserTab, place: Vector, is_finger: Bool = false) {
  press_at(tab, place, is_finger: is_finger)
  wait(120ms)
  press_at(tab, place, is_finger: is_finger)
}

test "a double click on Carry on keeps the stride" {
  set_time_limit(2m)
  tab = open_game()
  wait(400ms)
  aim(tab, 220.0, 0.0)
  wait(6s)
  tab.click("Pause")
  expect text_of(tab, ".clock") == "6.4 s"
  tab.set_frame_rate(10)
  press_twice(tab, middle_of(tab.bounding_box("Carry on")))
  wait(3600ms)
  expect text_of(tab, ".clock") == "10.1 s" and text_of(tab, ".pace") == "11.0 cm/s, ahead"
  expect text_of(tab, ".advice strong") == "Cruising" and text_of(tab, ".amount") == "0%"
}

test "a double click or tap on Play doesn't set off, but a press there a second later does" {
  is_finger = each(false, true)
  tab = open_title(is_phone: is_finger)
  play = middle_of(tab.bounding_box("Play blanket 1"))
  press_twice(tab, play, is_finger: is_finger)
  wait(1s)
  expect text_of(tab, ".pace") == "Standing still"
  press_at(tab, play, is_finger: is_finger)
  expect next_pace(tab) != "Standing still"
}

test "a press elsewhere steers straight after Play" {
  tab = open_game()
  wait(120ms)
  aim(tab, 220.0, 0.0)
  expect next_pace(tab) == "11.0 cm/s, ahead"
}

test "a double click at the top of Stop stops, though the coach's words get shorter in between" {
  tab = open_game(is_phone: true)
  tab.resize(320, 568)
  press_at(tab, Vector { x: 160.0, y: 310.0 })
  wait(200ms)
  expect text_of(tab, ".advice strong") == "Out of step"
  top = middle_of(tab.bounding_box("Stop")) - Vector { y: 20.0 }
  press_at(tab, top)
  expect next_pace(tab) == "Standing still"
  press_at(tab, top)
  expect next_pace(tab) == "Standing still"
}

test "no button on any screen aims the ring when it's pressed twice" {
  set_time_limit(4m)
  (scene, is_finger) = (each(Scene.all), each(false, true))
  tab = open_title()
  go_to(tab, scene)
  for index, box in tab.bounding_boxes(
    css(if scene == :pause { "dialog button" } else { "button" })
  ) {
    if index > 0 { go_to(tab, scene) }
    press_twice(tab, middle_of(box), is_finger: is_finger)

    // A crossing either goes on or begins afresh, and the title has no stride.
    expect next_pace(tab) is "11.0 cm/s, ahead" | "Standing still" | ""
  }
}

// Presses a place, holds it until any double click is long over, and drags it down the screen.
fn drag_from(tab: BrowserTab, place: Vector, is_finger: Bool) {
  if is_finger {
    touch(tab, place)
    wait(600ms)
    tab.finger_move(css(".stage"), place.x, place.y + 60.0)
    return tab.finger_up()
  }

  tab.point_at(css(".stage"), place.x, place.y)
  tab.pointer_down()
  wait(600ms)
  tab.point_at(css(".stage"), place.x, place.y + 60.0)
  tab.pointer_up()
}

test "after Start over, a press or a drag steers unless it's within half a second and 30 pixels" {
  set_time_limit(3m)
  (is_finger, is_drag) = (each(false, true), each(false, true))
  tab = open_game(is_phone: true)
  var direction = 0.0
  for delay in [120ms, 495ms, 505ms] {
    for gap in [0.0, 29.0, 31.0] {
      tab.press("p")
      button = middle_of(tab.bounding_box("Start over"))
      press_at(tab, button, is_finger: is_finger)
      wait(delay)
      direction += 2.4
      place = button + Vector.toward(direction) * gap
      if is_drag {
        drag_from(tab, place, is_finger)
      } else {
        press_at(tab, place, is_finger: is_finger)
      }

      expect (next_pace(tab) == "Standing still") == (delay <= 500ms and gap <= 30.0)
    }
  }
}

test "Stop stays where it is, whatever the coach says" {
  set_time_limit(2m)
  tab = open_game(is_phone: true)
  (width, height) = each((320, 568), (360, 800), (650, 800), (568, 320))
  tab.resize(width, height)
  stop = tab.bounding_box("Stop")
  var told = Set<Text>()
  for frame in 0..24 {
    if frame == 1 {
      for key in ["left", "down"] { tab.key_down(key) }
    }

    if frame == 11 { tab.press("space") }
    wait(200ms)
    told.add(text_of(tab, ".advice strong"))
    expect tab.bounding_box("Stop") == stop
  }

  expect ["Hidden", "Out of step", "Blocked", "Stopping"].all(title => told.has(title))
}

test "a second finger's double tap on Pause leaves the game paused" {
  tab = open_game(is_phone: each(false, true))
  touch(tab, Vector { x: 4.0, y: 300.0 }, finger: 2)
  press_twice(tab, middle_of(tab.bounding_box("Pause")), is_finger: true)
  tab.finger_up(finger: 2)
  expect tab.is_visible("Carry on")
}
