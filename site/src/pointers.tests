import random
import test_tabs { BrowserTab, css, wait }
import ./playing { aim, middle_of, next_pace, open_game, press_at, slide_up, text_of, touch }
import ./rules/blanket { Blanket }
import ./rules/stride { Stride }
import ./rules/units { Vector }
import ./wording

with test_tabs

test "a press sets the stride, which is kept when the pointer moves on" {
  tab = open_game()
  aim(tab, 60.0, -60.0)
  tab.point_at(css(".stage"), 900.0, 600.0)
  wait(400ms)
  expect text_of(tab, ".pace") == "4.2 cm/s, 45° left"
  expect text_of(tab, ".advice strong") == "Out of step"
}

test "a drag finds the cruising speed, and the skin is hidden two seconds later" {
  tab = open_game()
  tab.point_at(css(".stage"), 520.0, 400.0)
  tab.pointer_down()
  tab.point_at(css(".stage"), 572.0, 405.0)
  wait(1s)
  expect text_of(tab, ".pace") == "5.5 cm/s, ahead" and text_of(tab, ".advice strong") == "In step"
  expect text_of(tab, ".showing") != "0% of skin showing"
  wait(1400ms)
  expect text_of(tab, ".showing") == "0% of skin showing"
  expect text_of(tab, ".advice strong") == "Cruising"
  tab.pointer_up()
  tab.click("Stop")
  wait(400ms)
  expect text_of(tab, ".pace") == "Standing still" and text_of(tab, ".advice strong") == "Stopping"
}

test "only a mouse's left button aims, and no further than the longest stride" {
  tab = open_game()
  wait(1s)
  tab.point_at(css(".stage"), 650.0, 400.0)
  tab.right_click(css(".stage"))
  expect next_pace(tab) == "Standing still"
  press_at(tab, Vector { x: 650.0, y: 400.0 })
  expect next_pace(tab) == "9.8 cm/s, ahead"

  // The aim stops at 320 mm, and then clicks to three repeats.
  press_at(tab, Vector { x: 1255.0, y: 400.0 })
  expect next_pace(tab) == "16.5 cm/s, ahead"
}

test "a finger that moves seven pixels is tapping, and one that moves eight is sliding" {
  tab = open_game(is_phone: true)
  wait(1s)
  slide_up(tab, Vector { x: 180.0, y: 377.0 }, 7.0)
  expect next_pace(tab) == "Standing still"
  tab.finger_up()
  expect next_pace(tab) == "11.0 cm/s, ahead"
  slide_up(tab, Vector { x: 180.0, y: 377.0 }, 8.0)
  expect next_pace(tab) == "11.8 cm/s, ahead"
  tab.finger_up()
  expect next_pace(tab) == "11.8 cm/s, ahead"
}

test "on a phone the way home is up, and a tap places the ring" {
  tab = open_game(is_phone: true)
  tab.finger_down(css(".stage"), 180.0, 440.0)
  tab.finger_up()
  wait(400ms)
  expect text_of(tab, ".pace") == "4.0 cm/s, ahead"

  // A touch that the browser takes back is no tap.
  tab.finger_down(css(".stage"), 60.0, 300.0)
  tab.cancel_touch()
  wait(400ms)
  expect text_of(tab, ".pace") == "4.0 cm/s, ahead"
}

test "a finger slides the ring from anywhere, without jumping it there" {
  tab = open_game(is_phone: true)
  tab.finger_down(css(".stage"), 260.0, 620.0)
  tab.finger_move(css(".stage"), 260.0, 600.0)
  tab.finger_move(css(".stage"), 290.0, 590.0)
  tab.finger_up()
  wait(400ms)
  expect text_of(tab, ".pace") == "4.2 cm/s, 45° right"
}

test "a finger that comes to rest during a slide does nothing, whichever lifts first" {
  tab = open_game(is_phone: true)
  wait(1s)
  slide_up(tab, Vector { x: 100.0, y: 600.0 }, 110.0)
  expect next_pace(tab) == "11.0 cm/s, ahead"
  touch(tab, Vector { x: 350.0, y: 400.0 }, finger: 2)
  tab.finger_move(css(".stage"), 100.0, 545.0)
  expect next_pace(tab) == "5.5 cm/s, ahead"
  for finger in each([1, 2], [2, 1]) { tab.finger_up(finger: finger) }
  expect next_pace(tab) == "5.5 cm/s, ahead"
}

test "a finger that was already resting doesn't keep another from steering" {
  tab = open_game(is_phone: true)
  wait(1s)
  touch(tab, Vector { x: 350.0, y: 400.0 }, finger: 2)
  slide_up(tab, Vector { x: 100.0, y: 600.0 }, 110.0)
  tab.finger_up()
  tab.finger_up(finger: 2)
  expect next_pace(tab) == "11.0 cm/s, ahead"
}

// A slow model of three fingers on a phone, where a pixel is two millimeters. A finger is `spent`
// once it can do nothing more.
type Finger = lifted | undecided | sliding | spent
data Hands { fingers: List<Finger>, rows: List<F64>, aim: Vector = Vector {} }

fn Hands.spend_all(edit self) {
  for edit finger in @fingers {
    if finger != :lifted { finger = :spent }
  }
}

// Puts a lifted finger down. One that's down already slides, or else lifts.
fn Hands.use_finger(edit self, tab: BrowserTab, index: Int, slides: Bool) {
  (was, column) = (@fingers[index], 150.0 + 30.0 * F64(index))
  if was == :lifted {
    @rows[index] = 440.0
    touch(tab, Vector { x: column, y: 440.0 }, finger: index + 1)
    @fingers[index] = if @fingers.has(:sliding) { :spent } else { :undecided }
    return
  }

  if was == :undecided { @spend_all() }
  if slides {
    row = if @rows[index] == 440.0 { 417.0 } else { 440.0 }
    tab.finger_move(css(".stage"), column, row, finger: index + 1)
    if was != :spent {
      @aim.x += 2.0 * (@rows[index] - row)
      @fingers[index] = :sliding
    }

    @rows[index] = row
  } else {
    tab.finger_up(finger: index + 1)
    if was == :undecided { @aim = Vector { x: 80.0, y: 2.0 * (column - 180.0) } }
    @fingers[index] = :lifted
  }
}

test "three fingers, with Stop and Pause among them, steer as the model does" {
  set_time_limit(3m)
  var rng = random.new(each(1, 2, 3, 4))
  tab = open_game(is_phone: true)
  panel = Blanket(1).cloth.panels[0]
  var hands = Hands { fingers: List.filled(3, Finger.lifted), rows: List.filled(3, 0.0) }
  for step in 0..48 {
    // Starting over keeps the chameleon from being caught, and its aim within reach.
    choice = if step % 16 == 15 { 0 } else { 1 + rng.below(20) }
    match choice {
      0 => tab.press("r")
      1 | 2 => {
        touch(
          tab,
          middle_of(tab.bounding_box(if choice == 1 { "Stop" } else { "Pause" })),
          finger: 4,
        )
        tab.finger_up(finger: 4)
        if choice == 2 { tab.press("p") }
      }
      else => hands.use_finger(tab, choice % 3, choice > 11)
    }

    if choice <= 2 { hands.spend_all() }
    if choice <= 1 { hands.aim = Vector {} }
    expect next_pace(tab) == wording.pace(Stride.toward(hands.aim, panel))
  }
}

test "a finger that lifts after a key has paused the game doesn't carry on, or steer" {
  tab = open_game(is_phone: true)
  touch(tab, Vector { x: 4.0, y: 400.0 })
  tab.press("p")
  tab.finger_up()
  tab.click("Carry on")
  expect next_pace(tab) == "Standing still"
}

test "a finger that rests on the blanket doesn't take the ring from a mouse's drag" {
  tab = open_game()
  tab.point_at(css(".stage"), 565.0, 400.0)
  tab.pointer_down()
  touch(tab, Vector { x: 1290.0, y: 400.0 })
  tab.point_at(css(".stage"), 675.0, 400.0)
  tab.finger_up()
  expect next_pace(tab) == "11.0 cm/s, ahead"
}
