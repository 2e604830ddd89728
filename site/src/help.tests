import test_tabs { css, role, wait }
import ./playing { aim, open_game, open_title, text_of }

with test_tabs

test "a pause stops the clock and keeps the stride" {
  set_time_limit(2m)
  tab = open_game()
  wait(400ms)
  aim(tab, 110.0, 0.0)
  wait(600ms)
  tab.press("p")
  wait(2s)
  expect tab.is_visible(role(:dialog, "Paused"))
  tab.press(each("p", "escape", "enter"))
  wait(1s)
  expect text_of(tab, ".clock") == "2.0 s" and text_of(tab, ".pace") == "5.5 cm/s, ahead"
}

test "the browser's own shortcuts with P leave the game paused" {
  tab = open_game()
  tab.press("p")
  for keys in ["ctrl+p", "meta+p", "alt+p"] {
    tab.press(keys)
    expect tab.is_visible(role(:dialog, "Paused"))
  }
}

test "leaving the tab pauses, and lets go of a key that was held" {
  tab = open_game()
  wait(400ms)
  tab.key_down("right")
  wait(600ms)
  tab.hide()
  wait(2s)
  tab.show()
  tab.click("Carry on")
  wait(1s)
  expect text_of(tab, ".clock") == "2.0 s" and text_of(tab, ".pace") == "4.1 cm/s, ahead"
}

test "Space stops the chameleon even when Pause has the focus, and R starts over" {
  tab = open_game(blanket: 3)
  wait(400ms)
  aim(tab, 80.0, 0.0)
  tab.click("Pause")
  tab.click("Carry on")
  tab.press("space")
  wait(600ms)
  expect text_of(tab, ".clock") == "1.0 s" and text_of(tab, ".pace") == "Standing still"
  tab.key_down("r")
  wait(200ms)
  tab.key_repeat("r")
  expect text_of(tab, ".clock") == "0.2 s" and text_of(tab, ".route strong") == "Blanket 3"
}

test "the pause leads back to the title, where the game's keys do nothing" {
  tab = open_game(blanket: 3)
  tab.click("Pause")
  tab.click("All blankets")
  tab.press("r")
  tab.press("p")
  expect tab.is_visible("Play blanket 1") and not tab.is_visible(role(:dialog, "Paused"))
}

test "the title explains how to play" {
  tab = open_title()
  tab.click("How to play")
  expect text_of(tab, "dialog li strong").starts_with("Place the ring.")
  expect tab.has_text(css("dialog"), "it lingers for a second more")
  tab.click("Got it")
  expect text_of(tab, "dialog") == ""
}

test "how to play explains two magpies, and fits a phone either way up" {
  set_time_limit(2m)
  tab = open_title()
  (width, height) = each((360, 640), (740, 360))
  tab.resize(width, height)
  tab.click("How to play")
  wait(400ms)
  expect tab.has_text(css("dialog"), "Try two magpies.")
    and tab.has_text(css("dialog"), "Two for joy")
  box = tab.bounding_box(css("dialog"))
  expect box.x >= 0.0 and box.x + box.width <= F64(width)
  expect box.y >= 0.0 and box.y + box.height <= F64(height)
  expect not tab.overflows_horizontally(css("dialog"))
  expect box.overlaps(tab.bounding_box(css("dialog h2")))
    and box.overlaps(tab.bounding_box("Got it"))
}
