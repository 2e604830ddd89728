// What a browser's own buttons lack, in a game that's played with two thumbs.
import browser

// Whether a second finger has come down since the screen was last clear.
var had_second_finger = false

// A press doesn't bubble out of a dialog, so this listens on its way in.
pub fn watch_fingers(page: HTMLElement) {
  page.on_pointerdown(
    event => if event.pointer_type == "touch" { @had_second_finger = not event.is_primary },
    capture: true,
  )
}

// A button that answers a tap whatever other fingers are down. A browser may send no click for
// such a tap, so this answers as the touch ends, where it can also rule out a click as well.
pub view Button(on.press, children: view(), ...button) {
  var is_tapped = false

  <button
    ...
    on.click={on.press()}
    on.pointerup={@is_tapped = event.touch and @had_second_finger and is_inside(event)}
    on.touchend={
      if not @is_tapped { return }
      @is_tapped = false
      event.prevent_default()
      on.press()
    }
  >
    children()
  </button>
}

fn is_inside(event: PointerEvent) -> Bool {
  0.0 <= event.x <= event.width and 0.0 <= event.y <= event.height
}
