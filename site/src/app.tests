import test_tabs
import ./playing { drawn_at, is_cloth_of, open_game }
import ./rules/blanket { Blanket }
import ./rules/units { Vector }

with test_tabs

test "the cloth on the screen has the colors that the rules go by" {
  tab = open_game()
  cloth = Blanket(1).cloth
  for step in 0..40 {
    (ahead, right) = (F64(4 * step) - 180.0, F64(3 * step) + 100.0)
    beneath = cloth.color_at(Vector { x: 200.5 + ahead, y: right + 0.5 }.in_specks())
    expect is_cloth_of(drawn_at(tab, ahead, right), beneath)
  }
}

test "the sound can be turned off, and stays off" {
  tab = open_game()
  tab.press("m")
  tab.reload()
  tab.click("Play blanket 1")
  tab.click("Turn sound on")
  expect tab.is_visible("Turn sound off")
}
