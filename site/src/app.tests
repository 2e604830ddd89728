import test_tabs { BoundingBox, css, wait }
import ./art/camera { Camera, Screen }
import ./playing { aim, drawn_at, is_cloth_of, next_pace, open_game, open_title, text_of }
import ./rules/blanket { Blanket }
import ./rules/units { Vector }

with test_tabs

test "the first crossing goes as README.md tells it" {
  set_time_limit(2m)
  tab = open_title()
  tab.click("Play blanket 1")
  expect text_of(tab, ".activity > :not(svg)") == "Pecking|looks up in 6.0 s"
  expect text_of(tab, ".advice strong") == "Hidden"
  delay = each(200ms, 3s)
  wait(delay)
  aim(tab, 220.0, 0.0)
  expect next_pace(tab) == "11.0 cm/s, ahead" and text_of(tab, ".advice strong") == "In step"
  wait(1800ms)
  expect text_of(tab, ".advice strong") == "Cruising"
  wait(5s - delay)
  expect text_of(tab, ".activity strong") == "Watching" and text_of(tab, ".amount") == "0%"
  wait(8400ms + delay)
  expect text_of(tab, "h1") == "Safe in the hedge"
  expect text_of(tab, ".won strong") == "Unnoticed|Smooth"
  expect tab.texts(css(".results dd"))[3] == "0%"
}

test "the cloth on the screen has the colors that the rules go by" {
  tab = open_game()
  wait(400ms)
  cloth = Blanket(1).cloth
  for step in 0..40 {
    (ahead, right) = (F64(4 * step) - 180.0, F64(3 * step) + 100.0)
    beneath = cloth.color_at(Vector { x: 200.5 + ahead, y: right + 0.5 }.in_specks())
    expect is_cloth_of(drawn_at(tab, ahead, right), beneath)
  }
}

test "the sound can be turned off, and stays off" {
  tab = open_game()
  tab.press("m")
  tab.reload()
  tab.click("Play blanket 1")
  tab.click("Turn sound on")
  expect tab.is_visible("Turn sound off")
}

test "the panels fit a phone, either way up, and leave the chameleon clear" {
  set_time_limit(2m)
  tab = open_game()
  (width, height) = each((360, 640), (740, 360))
  tab.resize(width, height)
  wait(400ms)
  body = Camera.following(Screen { width: F64(width), height: F64(height) }, Vector {}).anchor
  around = BoundingBox { x: body.x - 60.0, y: body.y - 60.0, width: 120.0, height: 120.0 }
  boxes = tab.bounding_boxes(css(".panel"))
  expect boxes.size == 4 and not tab.overflows_horizontally(css(".route"))
  for index, box in boxes {
    expect box.x >= 0.0 and box.x + box.width <= F64(width) and box.y + box.height <= F64(height)
    expect not box.overlaps(around) and boxes[..index].all(other => not box.overlaps(other))
  }
}

test "with the longest par and the longest name, the gauges still fit a phone" {
  set_time_limit(2m)
  tab = open_game(blanket: 9999, magpies: :two)
  for (width, height) in [(360, 640), (740, 360), (667, 375)] {
    tab.resize(width, height)
    wait(400ms)
    (lookout, route) = (tab.bounding_box(css(".lookout")), tab.bounding_box(css(".route")))
    tools = tab.bounding_box(css(".tools"))
    expect not route.overlaps(lookout) and not route.overlaps(tools)
    expect tools.x + tools.width <= F64(width) and tab.bounding_box(css(".way")).width >= 80.0
    expect [".route", ".lookout"].all(panel => not tab.overflows_horizontally(css(panel)))
  }
}

test "a key that's held from one screen to the next presses nothing there, until it's pressed anew" {
  set_time_limit(3m)
  tab = open_game()
  key = each("space", "enter")
  clicks: List<Text> =
    each(["Pause"], ["Pause", "All blankets"], ["Pause", "All blankets", "How to play"])
  tab.key_down(key)
  for label in clicks { tab.click(label) }
  before = tab.screen()
  tab.key_repeat(key)
  tab.key_up(key)
  expect tab.screen() == before
  tab.press(key)
  expect tab.screen() != before
}

test "random clicks and keys don't break the page" {
  set_time_limit(2m)
  open_game().run_random_steps(40)
}
