import test_tabs { css, wait }
import ./playing { aim, open_game, open_title, text_of }

type FakeSpeaker { is_running: Bool = false, heard: List<Cue> = [] }

FakeSpeaker is Speaker {
  fn is_awake(self) -> Bool { @is_running }
  fn wake(edit self) { @is_running = true }
  fn play(edit self, cue: Cue) { @heard.push(cue) }
}

with test_tabs, Speaker = FakeSpeaker {}

test "a stride that clicks is heard, unless the sound is off" {
  tab = open_game()
  aim(tab, 110.0, 0.0)
  wait(200ms)
  expect Speaker.heard == [:click]
  tab.press("m")
  aim(tab, 220.0, 0.0)
  wait(200ms)
  expect Speaker.heard == [:click]
}

test "the click, tap or key that begins a crossing starts the sound, and plays no note" {
  set_time_limit(2m)
  way = each("click", "tap", "key")
  tab = open_title(is_phone: way == "tap")
  expect not Speaker.is_running
  match way {
    "click" => tab.click("Blanket 1")
    "tap" => tab.tap("Blanket 1")
    else => tab.press("enter")
  }

  expect Speaker.is_running and Speaker.heard.is_empty()
}

test "a muted crossing is silent until the press that turns the sound on, which starts it" {
  set_time_limit(2m)
  tab = open_title()
  tab.store(:local, "chameleon-muted", "true")
  tab.reload()
  tab.click("Blanket 1")
  tab.click("Pause")
  tab.click("Carry on")
  aim(tab, 110.0, 0.0)
  wait(400ms)
  expect not Speaker.is_running and Speaker.heard.is_empty()
  if each(true, false) { tab.click("Turn sound on") } else { tab.press("m") }
  expect Speaker.is_running and Speaker.heard.is_empty()
  aim(tab, 220.0, 0.0)
  wait(200ms)
  expect Speaker.heard == [:click]
}

test "each way out of a pause and into a crossing wakes a sound that the browser put to sleep" {
  set_time_limit(2m)
  tab = open_game()
  for way in ["Carry on", "Start over", "p", "escape", "enter", "outside"] {
    tab.click("Pause")
    Speaker.is_running = false
    match way {
      "Carry on" | "Start over" => tab.click(way)
      "outside" => {
        tab.point_at(css("dialog"), -40.0, 40.0)
        tab.pointer_down()
        tab.pointer_up()
      }
      else => tab.press(way)
    }

    expect text_of(tab, "dialog") == "" and Speaker.is_running and Speaker.heard.is_empty()
  }
}

test "a note that's due while the sound is asleep isn't saved up for when it wakes" {
  tab = open_game()
  Speaker.is_running = false
  aim(tab, 110.0, 0.0)
  wait(400ms)
  expect not Speaker.is_running
  tab.press("r")
  expect Speaker.is_running and Speaker.heard.is_empty()
}
