// What the page tests share.
import test_tabs { BoundingBox, BrowserTab, TestColor, css, open_blank_tab, role, wait }
import ./rules/blanket { Blanket, Number }
import ./rules/game { Game }
import ./rules/magpie { Magpie, Magpies }
import ./rules/moves { Move, play }
import ./rules/tartan { Color }
import ./rules/units { Vector, ticks_per_second }

// A test has few frames, since each has to be drawn.
const frames_a_second = 5
pub const ticks_a_frame = ticks_per_second / frames_a_second

// In the wide window a pixel is a millimeter, and the middle of the chameleon's back is at
// (455, 400). On the phone a pixel is two, and it's at (180, 480).
pub fn open_title(address: Str = "/", is_phone: Bool = false) -> BrowserTab {
  tab = open_blank_tab()
  tab.resize(if is_phone { 360 } else { 1300 }, 800)
  if is_phone { tab.add_touch_screen() }
  tab.set_frame_rate(frames_a_second)
  tab.visit(address)
  wait(400ms)
  tab
}

// Starts a crossing, and plays none of it.
pub fn open_game(
  blanket: Number = 1,
  magpies: Magpies = :one,
  is_phone: Bool = false,
) -> BrowserTab {
  link = if magpies == :two { "/?blanket={blanket}&magpies=2" } else { "/?blanket={blanket}" }
  tab = open_title(address: link, is_phone: is_phone)
  tab.click("Play blanket {blanket}")
  tab
}

// Only the lookout of a crossing against two has this label.
pub fn is_against_two(tab: BrowserTab) -> Bool { tab.is_visible(role(:region, "The magpies")) }

// The color of the pixel that begins this many millimeters ahead of the chameleon and to its right.
pub fn drawn_at(tab: BrowserTab, ahead: F64, right: F64) -> TestColor {
  tab.color_at(css(".stage"), 455.5 + ahead, 400.5 + right)
}

// The ribs of the twill make the cloth up to 9% darker or lighter.
pub fn is_cloth_of(drawn: TestColor, color: Color) -> Bool {
  [drawn.r - color.red, drawn.g - color.green, drawn.b - color.blue].all(gap => gap.abs() <= 23)
}

pub fn is_exactly(drawn: TestColor, color: Color) -> Bool {
  drawn == TestColor { r: color.red, g: color.green, b: color.blue, a: 255 }
}

pub const mates_wing_color = TestColor { r: 181, g: 101, b: 232, a: 255 }

// A place on the colored part of a perched bird's right wing.
pub fn wing_of(bird: Magpie) -> Vector {
  ahead = Vector.toward(bird.facing)
  bird.place() - ahead * 55.0 + ahead.turned_right() * 21.0
}

// Puts the ring this many millimeters ahead of the chameleon and to its right.
pub fn aim(tab: BrowserTab, ahead: F64, right: F64) {
  tab.point_at(css(".stage"), 455.0 + ahead, 400.0 + right)
  tab.pointer_down()
  tab.pointer_up()
}

// Makes these moves with the mouse, in the wide window. Each lasts for a whole number of frames.
pub fn steer(tab: BrowserTab, moves: [Move]) {
  for move in moves {
    expect move.ticks % ticks_a_frame == 0
    aim(tab, move.aim.x, move.aim.y)
    wait(1s * move.ticks / ticks_per_second)
  }
}

// Makes the same moves in the page and in a Game, which then says what the page should show.
pub fn play_with_page(tab: BrowserTab, edit game: Game, moves: [Move]) {
  steer(tab, moves)
  play(edit game, moves)
}

// A new crossing in the page and in a Game, after these moves.
pub fn played_with_page(number: Number, magpies: Magpies, moves: [Move]) -> (BrowserTab, Game) {
  tab = open_game(blanket: number, magpies: magpies)
  var game = Game(Blanket(number), magpies: magpies)
  play_with_page(tab, edit game, moves)
  (tab, game)
}

pub fn text_of(tab: BrowserTab, selector: Str) -> Text { tab.texts(css(selector)).join("|") }

// The stride, as the coach gives it once the next frame has been played.
pub fn next_pace(tab: BrowserTab) -> Text {
  wait(200ms)
  text_of(tab, ".pace")
}

pub fn middle_of(box: BoundingBox) -> Vector {
  Vector { x: box.x + box.width / 2.0, y: box.y + box.height / 2.0 }
}

// A step has to name what it touches. This is that target and its point, for a place in the window.
fn on_top(tab: BrowserTab, place: Vector) -> (Text, Vector) {
  if tab.count(css("dialog")) == 0 { return (css("html"), place) }
  box = tab.bounding_box(css("dialog"))
  (css("dialog"), place - Vector { x: box.x, y: box.y })
}

// Puts a finger down on whatever is at a place in the window.
pub fn touch(tab: BrowserTab, place: Vector, finger: Int = 1) {
  (target, point) = on_top(tab, place)
  tab.finger_down(target, point.x, point.y, finger: finger)
}

// Clicks or taps whatever is at a place in the window.
pub fn press_at(tab: BrowserTab, place: Vector, is_finger: Bool = false) {
  if is_finger {
    touch(tab, place)
    return tab.finger_up()
  }

  (target, point) = on_top(tab, place)
  tab.point_at(target, point.x, point.y)
  tab.pointer_down()
  tab.pointer_up()
}

// Puts a finger down on the blanket, and slides it this many pixels up the screen.
pub fn slide_up(tab: BrowserTab, from: Vector, pixels: F64, finger: Int = 1) {
  touch(tab, from, finger: finger)
  tab.finger_move(css(".stage"), from.x, from.y - pixels, finger: finger)
}

pub type Scene = title | crossing | pause | caught | home

// Every scene but the title is reached by walking straight ahead.
pub fn go_to(tab: BrowserTab, scene: Scene) {
  tab.visit("/")
  if scene == :title { return tab.type("Blanket number", "77") }
  tab.click("Blanket 1")
  aim(tab, if scene == :caught { 55.0 } else { 220.0 }, 0.0)
  wait(600ms)
  if scene == :pause { tab.click("Pause") }
  if scene is :crossing | :pause { return }

  // A small canvas is quick to draw this many times.
  tab.resize(200, 150)
  wait(if scene == :caught { 12s } else { 16s })
  tab.resize(1300, 800)
  expect tab.is_visible(if scene == :caught { "The magpie got you" } else { "Next blanket" })
}
