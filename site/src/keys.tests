import test_tabs { BrowserTab, wait }
import ./playing { next_pace, open_game, text_of }

with test_tabs

test "an arrow key moves the ring for as long as it's held" {
  tab = open_game()
  tab.key_down("down")
  wait(600ms)
  tab.key_up("down")
  wait(1s)

  // That's 4 mm for the press and 78 for the hold, to be covered in two seconds.
  expect text_of(tab, ".pace") == "4.1 cm/s, 90° right"
}

// Holds these keys together for 0.6 s.
fn hold_keys(tab: BrowserTab, names: [Text]) {
  for key in names { tab.key_down(key) }
  wait(600ms)
  for key in names { tab.key_up(key) }
}

test "two of WASD together move the ring on the slant" {
  tab = open_game()
  hold_keys(tab, ["d", "s"])
  expect next_pace(tab) == "5.8 cm/s, 45° right"
  tab.press("space")
  hold_keys(tab, ["a", "w"])
  expect next_pace(tab) == "5.8 cm/s, 135° left"
}

test "in a tall window, the key for up moves the ring toward home" {
  tab = open_game()
  tab.resize(360, 800)
  hold_keys(tab, ["w"])
  expect next_pace(tab) == "4.1 cm/s, ahead"
}

test "the briefest press of a key moves the ring, unless it's with Ctrl, Alt or Meta" {
  tab = open_game()
  for shortcut in ["ctrl+right", "alt+right", "meta+right"] {
    for _ in 0..10 { tab.press(shortcut) }
    expect next_pace(tab) == "Standing still"
  }

  for _ in 0..10 { tab.press("right") }
  expect next_pace(tab) == "2.0 cm/s, ahead"
}
