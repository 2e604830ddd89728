// What the page tests share.
import test_tabs { BrowserTab, TestColor, css, open_blank_tab, wait }
import ./rules/tartan { Color }

// In this window a pixel is a millimeter, and the middle of the chameleon's back is at (455, 400).
pub fn open_game() -> BrowserTab {
  tab = open_blank_tab()
  tab.resize(1300, 800)
  tab.set_frame_rate(5)
  tab.visit("/")
  wait(400ms)
  tab
}

// The color of the pixel that begins this many millimeters ahead of the chameleon and to its right.
pub fn drawn_at(tab: BrowserTab, ahead: F64, right: F64) -> TestColor {
  tab.color_at(css("canvas"), 455.5 + ahead, 400.5 + right)
}

// The ribs of the twill make the cloth up to 9% darker or lighter.
pub fn is_cloth_of(drawn: TestColor, color: Color) -> Bool {
  [drawn.r - color.red, drawn.g - color.green, drawn.b - color.blue].all(gap => gap.abs() <= 23)
}

pub fn is_exactly(drawn: TestColor, color: Color) -> Bool {
  drawn == TestColor { r: color.red, g: color.green, b: color.blue, a: 255 }
}
