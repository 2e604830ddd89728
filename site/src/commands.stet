// The keys that work during a crossing.
import widgets/shortcuts { Command }
import ./keys
import ./session
import ./sound
import ./stage
import ./steering

pub type Order = stop | pause | start_over | mute

pub const all: List<Command<Order>> = [
  Command { id: Order.stop, label: "Stop", keys: "space" },
  Command { id: Order.pause, label: "Pause", keys: "p" },
  Command { id: Order.start_over, label: "Start over", keys: "r" },
  Command { id: Order.mute, label: "Sound on or off", keys: "m" },
]

var listener = shortcuts.Listener()

// The repeats of a Space that's still down from an earlier screen would press whichever button has
// just taken the focus. A dialog keeps its keys to itself, so each one has to call this too.
pub fn ignore_held_space(event: KeyEvent) {
  if event.key == " " and event.repeat { event.prevent_default() }
}

fn order_for(
  edit heard: shortcuts.Listener,
  event: KeyEvent,
  commands: [Command<Order>],
) -> Order? {
  // A key in one of the steering places only steers, whatever letter the keyboard's layout gives
  // it.
  claim if keys.direction_of(event.code) is not none { result is none }

  if keys.direction_of(event.code) is not none { return none }
  heard.press(event, commands)
}

pub fn key_down(event: KeyEvent) {
  ignore_held_space(event)
  if session.phase != :playing { return }
  order = order_for(edit @listener, event, all) else return keys.press(event, stage.screen())
  if event.repeat { return }
  match order {
    :stop => steering.stop()
    :pause => session.pause()
    :start_over => session.start_over()
    :mute => sound.toggle()
  }
}
