import test_tabs { css, wait }
import ./playing { aim, open_title, text_of }

with test_tabs

test "the demo behind the title can't be steered, and leaves nothing behind" {
  tab = open_title()
  aim(tab, 500.0, 200.0)
  tab.key_down("down")
  wait(3s)
  tab.click("Play blanket 1")
  wait(1s)
  expect text_of(tab, ".clock") == "1.0 s" and text_of(tab, ".pace") == "Standing still"
}

test "a blanket is chosen from the list, and the address then leads back to it" {
  tab = open_title()
  tab.click("Blanket 4")
  expect text_of(tab, ".route strong") == "Blanket 4"
  expect tab.count(css(".join-seam")) == 1 and tab.count(css(".join-fold")) == 1
  tab.reload()
  expect tab.is_visible("Play blanket 4")
}

test "a link to a blanket that doesn't exist offers the first" {
  set_time_limit(2m)
  tab = open_title()
  tab.visit("/?blanket={each("0", "10000", "plaid")}")
  expect tab.is_visible("Play blanket 1")
}

test "any number from 1 to 9999 can be typed" {
  tab = open_title()
  for wrong in ["", "0", "10000", "two"] {
    tab.type("Blanket number", wrong)
    expect tab.is_disabled("Go")
  }

  tab.type("Blanket number", "9999")
  tab.press("enter")
  expect text_of(tab, ".route strong") == "Blanket 9999"
}

test "a surprise is never one of the lessons" {
  tab = open_title()
  tab.click("Surprise me")
  expect (text_of(tab, ".route strong").strip_prefix("Blanket ")?.to_int() else 0) > 5
}

test "records that can't be read don't stop the game" {
  tab = open_title()
  tab.store(:local, "chameleon-records", "[not json")
  tab.reload()
  tab.click("Play blanket 1")
  wait(1s)
  expect text_of(tab, ".route strong") == "Blanket 1"
}
