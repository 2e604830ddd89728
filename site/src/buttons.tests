// What a press on a button does, and doesn't do, to a crossing.
import test_tabs { wait }
import ./playing {
  aim, middle_of, next_pace, open_game, open_title, press_at, press_twice, text_of,
}
import ./rules/units { Vector }

with test_tabs

test "a double click on Carry on keeps the stride" {
  set_time_limit(2m)
  tab = open_game()
  aim(tab, 220.0, 0.0)
  wait(6s)
  tab.click("Pause")
  expect text_of(tab, ".clock") == "6.4 s"
  tab.set_frame_rate(10)
  press_twice(tab, middle_of(tab.bounding_box("Carry on")))
  wait(3600ms)
  expect text_of(tab, ".clock") == "10.1 s" and text_of(tab, ".pace") == "11.0 cm/s, ahead"
  expect text_of(tab, ".advice strong") == "Cruising" and text_of(tab, ".amount") == "0%"
}

test "a double click or tap on Play doesn't set off, but a press there a second later does" {
  is_finger = each(false, true)
  tab = open_title(is_phone: is_finger)
  play = middle_of(tab.bounding_box("Play blanket 1"))
  press_twice(tab, play, is_finger: is_finger)
  wait(1s)
  expect text_of(tab, ".pace") == "Standing still"
  press_at(tab, play, is_finger: is_finger)
  expect next_pace(tab) != "Standing still"
}

test "a press elsewhere steers straight after Play" {
  tab = open_title()
  tab.click("Play blanket 1")
  wait(120ms)
  aim(tab, 220.0, 0.0)
  expect next_pace(tab) == "11.0 cm/s, ahead"
}

test "a double click at the top of Stop stops, though the coach's words get shorter in between" {
  tab = open_game(is_phone: true)
  tab.resize(320, 568)
  press_at(tab, Vector { x: 160.0, y: 310.0 })
  wait(200ms)
  expect text_of(tab, ".advice strong") == "Out of step"
  top = middle_of(tab.bounding_box("Stop")) - Vector { y: 20.0 }
  press_at(tab, top)
  expect next_pace(tab) == "Standing still"
  press_at(tab, top)
  expect next_pace(tab) == "Standing still"
}
