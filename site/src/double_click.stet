// A button that starts a crossing gives way to the blanket, so the second half of a double click or
// tap on it falls there. This tells that from a press that's meant to steer.
import browser
import ./rules/units { Vector }
import ./session
import ./zoom

// A press that's this soon after a click, and this near it, is the second half of a double click.
const longest_gap_ms = 500.0
const furthest_pixels = 30.0

// `time` is in milliseconds, as an event's is.
data Click { pixel: Vector, time: F64 }

var first_half: Click? = none

// Call this as any pointer lifts. That's just before its click, which may take the button away.
pub fn note_first_half(event: PointerEvent) {
  if browser.event_of(event.handle)?.target_element?.closest("button") is none { return }

  // The buttons of a crossing that's being played stay where they are.
  if session.phase == :playing { return }
  @first_half = Click { pixel: zoom.on_screen(event), time: event.time_stamp }
}

pub fn is_second_half(event: PointerEvent) -> Bool {
  click = @first_half else return false
  event.time_stamp - click.time <= longest_gap_ms
    and zoom.on_screen(event).distance_to(click.pixel) <= furthest_pixels
}
