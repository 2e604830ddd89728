import test_tabs { css, wait }
import ./playing { aim, is_against_two, open_title, text_of }

with test_tabs

test "the demo behind the title can't be steered, and leaves nothing behind" {
  tab = open_title()
  aim(tab, 500.0, 200.0)
  tab.key_down("down")
  wait(3s)
  tab.click("Play blanket 1")
  wait(1s)
  expect text_of(tab, ".clock") == "1.0 s" and text_of(tab, ".pace") == "Standing still"
}

test "the demo can get home twice without leaving the title or saving a record" {
  set_time_limit(2m)
  tab = open_title()
  wait(40s)
  expect tab.is_visible("Play blanket 1") and tab.count(css(".best")) == 0
  expect tab.stored_keys(:local).is_empty()
}

test "a blanket is chosen from the list, and the address then leads back to it" {
  tab = open_title()
  tab.click("Blanket 4")
  expect text_of(tab, ".route strong") == "Blanket 4"
  expect tab.count(css(".join-seam")) == 1 and tab.count(css(".join-fold")) == 1
  tab.reload()
  expect tab.is_visible("Play blanket 4")
}

test "a link to a blanket that doesn't exist offers the first" {
  set_time_limit(2m)
  tab = open_title()
  tab.visit("/?blanket={each("0", "10000", "plaid")}")
  expect tab.is_visible("Play blanket 1")
}

test "any number from 1 to 9999 can be typed" {
  tab = open_title()
  for wrong in ["", "0", "10000", "two"] {
    tab.type("Blanket number", wrong)
    expect tab.is_disabled("Go")
  }

  tab.type("Blanket number", "9999")
  tab.press("enter")
  expect text_of(tab, ".route strong") == "Blanket 9999"
}

test "a surprise is never one of the lessons" {
  tab = open_title()
  tab.click("Surprise me")
  expect (text_of(tab, ".route strong").strip_prefix("Blanket ")?.to_int() else 0) > 5
}

test "records that can't be read don't stop the game" {
  tab = open_title()
  tab.store(:local, "chameleon-records", "[not json")
  tab.reload()
  tab.click("Play blanket 1")
  wait(1s)
  expect text_of(tab, ".route strong") == "Blanket 1"
}

const chosen = "[aria-pressed=true]"

test "a link chooses two magpies only if it says just 2" {
  set_time_limit(2m)
  tab = open_title()
  expect text_of(tab, chosen) == "One magpie"
  for rest in ["", "&magpies=3", "&magpies=two", "&magpies=02", "&magpies=", "&magpies=2"] {
    tab.visit("/?blanket=77{rest}")
    is_two = rest == "&magpies=2"
    expect text_of(tab, chosen) == if is_two { "Two magpies" } else { "One magpie" }
    tab.click("Play blanket 77")
    expect is_against_two(tab) == is_two
    expect text_of(tab, ".par") == if is_two { "par 82 s" } else { "" }
    expect tab.address() == if is_two { "/?blanket=77&magpies=2" } else { "/?blanket=77" }
  }
}

test "changing the choice keeps a link's blanket and the focus, and lasts through a reload" {
  tab = open_title()
  tab.visit("/?blanket=77&magpies=2")
  tab.press_in("One magpie", "enter")
  expect tab.is_focused("One magpie") and text_of(tab, chosen) == "One magpie"
  tab.reload()
  expect tab.is_visible("Play blanket 77") and text_of(tab, chosen) == "One magpie"
}

test "the choice applies to every way of starting, and starting over and the title keep it" {
  set_time_limit(2m)
  tab = open_title()
  tab.click("Two magpies")
  for way in ["Play blanket 1", "Blanket 3", "Go", "Surprise me"] {
    tab.type("Blanket number", "77")
    tab.click(way)
    expect is_against_two(tab) and tab.address().ends_with("&magpies=2")
    tab.press("r")
    tab.click("Pause")
    tab.click("Start over")
    expect is_against_two(tab) and tab.address().ends_with("&magpies=2")
    tab.click("Pause")
    tab.click("All blankets")
    expect text_of(tab, chosen) == "Two magpies"
  }
}
