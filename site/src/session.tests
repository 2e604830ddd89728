import test_tabs { wait }
import ./playing { open_game, text_of }

with test_tabs

test "the game keeps real time, whatever the screen's frame rate" {
  set_time_limit(2m)
  tab = open_game()
  wait(400ms)

  // A small canvas is quick to draw this many times.
  tab.resize(400, 300)
  tab.set_frame_rate(each(25, 60, 144))
  wait(2s)
  expect text_of(tab, ".clock") == "2.4 s"
}

test "a frame that takes half a second counts as a quarter" {
  tab = open_game()
  wait(400ms)
  tab.set_frame_rate(2)

  // Frames now fall on the half seconds since the page loaded, which was 0.8 s ago.
  wait(200ms)
  expect text_of(tab, ".clock") == "0.6 s"
  wait(4s)
  expect text_of(tab, ".clock") == "2.6 s"
}
