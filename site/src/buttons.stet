// What the page does about a press on any of its buttons, besides what that button is for.
import browser
import ./session
import ./steering

// This comes just before the click, which may start a crossing and take the button away.
pub fn lift(event: PointerEvent) {
  if button_of(event) is none { return }
  if session.phase != :playing { steering.expect_repeat(event) }
}

fn button_of(event: PointerEvent) -> HTMLButtonElement? {
  browser.event_of(event.handle)?.target_element?.closest("button")
}
