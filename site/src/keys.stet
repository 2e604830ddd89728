// How the arrow keys and WASD move the aim. The other keys are in commands.stet.
import ./art/camera { Screen }
import ./pointers
import ./rules/units { Vector }
import ./steering

// A key moves the aim a little when it goes down, so that the briefest tap counts.
const mm_a_tap = 4.0
const mm_a_second = 130.0

var held = Set<Text>()

// These are the keys' places and not their letters, so WASD works on any keyboard layout.
pub table direction_of(code: Str) -> Vector? {
  "ArrowLeft" or "KeyA"  => Vector { x: -1.0 }
  "ArrowRight" or "KeyD" => Vector { x: 1.0 }
  "ArrowUp" or "KeyW"    => Vector { y: -1.0 }
  "ArrowDown" or "KeyS"  => Vector { y: 1.0 }
  else                   => none
}

pub fn press(event: KeyEvent, screen: Screen) {
  direction = direction_of(event.code) else return
  if event.ctrl or event.meta or event.alt { return }
  event.prevent_default()
  if event.repeat { return }
  @held.add(event.code)
  pointers.drop_hover()
  steering.shift_aim(screen.on_blanket(direction) * mm_a_tap)
}

pub fn release(event: KeyEvent) { @held.swap_remove(event.code) }

pub fn follow_held(seconds: F64, screen: Screen) {
  for code in copy @held {
    if direction_of(code) is some(direction) {
      steering.shift_aim(screen.on_blanket(direction) * (mm_a_second * seconds))
    }
  }
}

pub fn let_go() { @held = Set<Text>() }
