import test_tabs { wait }
import ./playing { aim, open_game }

type FakeSpeaker { heard: List<Cue> = [] }

FakeSpeaker is Speaker {
  fn wake(edit self) {}
  fn play(edit self, cue: Cue) { @heard.push(cue) }
}

with test_tabs, Speaker = FakeSpeaker {}

test "a stride that clicks is heard, unless the sound is off" {
  tab = open_game()
  aim(tab, 110.0, 0.0)
  wait(200ms)
  expect Speaker.heard == [:click]
  tab.press("m")
  aim(tab, 220.0, 0.0)
  wait(200ms)
  expect Speaker.heard == [:click]
}
