// The player's aim, and the pointer and keys that move it. It stays where it's left, like a cruise
// control.
import ./art/camera { Camera, Screen }
import ./rules/stride
import ./rules/units { Vector }

// A key moves the aim a little when it goes down, so that the briefest tap counts.
const mm_a_tap = 4.0
const mm_a_second = 130.0

// Where the player wants the chameleon to be in two seconds, from where it is.
pub var aim = Vector {}

var dragging_pointer: Int? = none
var held_keys = Set<Text>()

// These are the keys' places and not their letters, so WASD works on any keyboard layout.
table direction_of(code: Str) -> Vector? {
  "ArrowLeft" or "KeyA"  => Vector { x: -1.0 }
  "ArrowRight" or "KeyD" => Vector { x: 1.0 }
  "ArrowUp" or "KeyW"    => Vector { y: -1.0 }
  "ArrowDown" or "KeyS"  => Vector { y: 1.0 }
  else                   => none
}

pub fn stop() {
  @aim = Vector {}
  let_go()
}

// Forgets the keys and the drag, for when their ends might never be heard.
pub fn let_go() {
  @held_keys = Set<Text>()
  @dragging_pointer = none
}

pub fn press(event: PointerEvent, camera: Camera) {
  if event.button != 0 { return }
  @dragging_pointer = event.id
  drag(event, camera)
}

pub fn drag(event: PointerEvent, camera: Camera) {
  if @dragging_pointer != event.id { return }
  @aim = camera.offset_at(Vector { x: event.x, y: event.y }).limited_to(stride.longest)
}

pub fn lift(event: PointerEvent) {
  if @dragging_pointer == event.id { @dragging_pointer = none }
}

pub fn key_down(event: KeyEvent, screen: Screen) {
  direction = direction_of(event.code) else return
  if event.ctrl or event.meta or event.alt { return }
  event.prevent_default()
  if event.repeat { return }
  @held_keys.add(event.code)
  shift_aim(screen.on_blanket(direction) * mm_a_tap)
}

pub fn key_up(event: KeyEvent) { @held_keys.swap_remove(event.code) }

pub fn follow_keys(seconds: F64, screen: Screen) {
  for code in copy @held_keys {
    if direction_of(code) is some(direction) {
      shift_aim(screen.on_blanket(direction) * (mm_a_second * seconds))
    }
  }
}

fn shift_aim(by: Vector) { @aim = (@aim + by).limited_to(stride.longest) }
