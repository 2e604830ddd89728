import test_tabs { css, wait }
import ./playing { aim, next_pace, open_game, slide_up, text_of, touch }
import ./rules/units { Vector }

with test_tabs

test "a press sets the stride, which is kept when the pointer moves on" {
  tab = open_game()
  aim(tab, 60.0, -60.0)
  tab.point_at(css(".stage"), 900.0, 600.0)
  wait(400ms)
  expect text_of(tab, ".pace") == "4.2 cm/s, 45° left"
  expect text_of(tab, ".advice strong") == "Out of step"
}

test "a drag finds the cruising speed, and the skin is hidden two seconds later" {
  tab = open_game()
  tab.point_at(css(".stage"), 520.0, 400.0)
  tab.pointer_down()
  tab.point_at(css(".stage"), 572.0, 405.0)
  wait(1s)
  expect text_of(tab, ".pace") == "5.5 cm/s, ahead" and text_of(tab, ".advice strong") == "In step"
  expect text_of(tab, ".showing") != "0% of skin showing"
  wait(1400ms)
  expect text_of(tab, ".showing") == "0% of skin showing"
  expect text_of(tab, ".advice strong") == "Cruising"
  tab.pointer_up()
  tab.click("Stop")
  wait(400ms)
  expect text_of(tab, ".pace") == "Standing still" and text_of(tab, ".advice strong") == "Stopping"
}

test "an arrow key moves the ring for as long as it's held" {
  tab = open_game()
  tab.key_down("down")
  wait(600ms)
  tab.key_up("down")
  wait(1s)

  // That's 4 mm for the press and 78 for the hold, to be covered in two seconds.
  expect text_of(tab, ".pace") == "4.1 cm/s, 90° right"
}

test "on a phone the way home is up, and a tap places the ring" {
  tab = open_game(is_phone: true)
  tab.finger_down(css(".stage"), 180.0, 440.0)
  tab.finger_up()
  wait(400ms)
  expect text_of(tab, ".pace") == "4.0 cm/s, ahead"

  // A touch that the browser takes back is no tap.
  tab.finger_down(css(".stage"), 60.0, 300.0)
  tab.cancel_touch()
  wait(400ms)
  expect text_of(tab, ".pace") == "4.0 cm/s, ahead"
}

test "a finger slides the ring from anywhere, without jumping it there" {
  tab = open_game(is_phone: true)
  tab.finger_down(css(".stage"), 260.0, 620.0)
  tab.finger_move(css(".stage"), 260.0, 600.0)
  tab.finger_move(css(".stage"), 290.0, 590.0)
  tab.finger_up()
  wait(400ms)
  expect text_of(tab, ".pace") == "4.2 cm/s, 45° right"
}

test "a finger that comes to rest during a slide does nothing, whichever lifts first" {
  tab = open_game(is_phone: true)
  wait(600ms)
  slide_up(tab, Vector { x: 100.0, y: 600.0 }, 110.0)
  expect next_pace(tab) == "11.0 cm/s, ahead"
  touch(tab, Vector { x: 350.0, y: 400.0 }, finger: 2)
  tab.finger_move(css(".stage"), 100.0, 545.0)
  expect next_pace(tab) == "5.5 cm/s, ahead"
  for finger in each([1, 2], [2, 1]) { tab.finger_up(finger: finger) }
  expect next_pace(tab) == "5.5 cm/s, ahead"
}

test "a finger that was already resting doesn't keep another from steering" {
  tab = open_game(is_phone: true)
  wait(600ms)
  touch(tab, Vector { x: 350.0, y: 400.0 }, finger: 2)
  slide_up(tab, Vector { x: 100.0, y: 600.0 }, 110.0)
  tab.finger_up()
  tab.finger_up(finger: 2)
  expect next_pace(tab) == "11.0 cm/s, ahead"
}
