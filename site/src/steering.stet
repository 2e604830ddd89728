// The player's aim, and the pointer and keys that move it. It stays where it's left, like a cruise
// control.
import ./art/camera { Camera, Screen }
import ./double_click
import ./rules/stride
import ./rules/units { Vector }
import ./zoom

// A key moves the aim a little when it goes down, so that the briefest tap counts.
const mm_a_tap = 4.0
const mm_a_second = 130.0

// Where the player wants the chameleon to be in two seconds, from where it is.
pub var aim = Vector {}

// A finger that moves fewer pixels than this is tapping.
const tap_slack = 8.0

// The ring is open to the fingers that have come down, each at its pixel, until one slides or taps.
// The rest are then forgotten, and a pointer that's not named here can do nothing until it lifts.
// One that holds the ring has the pixel that its movement has been followed to.
type Grip = open(fingers: Map<Int, Vector>) | held(id: Int, last: Vector)

// Where a mouse is resting, from the chameleon. A press there would make it the aim.
pub var hover: Vector? = none

var grip = Grip.open(Map())
var held_keys = Set<Text>()

// These are the keys' places and not their letters, so WASD works on any keyboard layout.
pub table direction_of(code: Str) -> Vector? {
  "ArrowLeft" or "KeyA"  => Vector { x: -1.0 }
  "ArrowRight" or "KeyD" => Vector { x: 1.0 }
  "ArrowUp" or "KeyW"    => Vector { y: -1.0 }
  "ArrowDown" or "KeyS"  => Vector { y: 1.0 }
  else                   => none
}

pub fn stop() {
  @aim = Vector {}
  let_go()
}

// Forgets the keys and the drag, for when their ends might never be heard.
pub fn let_go() {
  @held_keys = Set<Text>()
  @grip = :open(Map())
  @hover = none
}

// Whether some other pointer is sliding the ring. The claims below say that this one then neither
// moves the ring nor takes it away.
spec fn is_anothers(grip: Grip, event: PointerEvent) -> Bool {
  grip is :held(id, _) and id != event.id
}

// A mouse puts the ring where it points. A finger would hide the ring, so it slides it from
// anywhere, as on a trackpad, and only a tap puts it under the finger.
pub fn press(event: PointerEvent, camera: Camera) {
  claim if is_anothers(old @grip, event) { identical((@aim, @grip), old (@aim, @grip)) }

  if event.button != 0 or double_click.is_second_half(event) { return }
  if @grip is :held(id, _) and id != event.id { return }
  @hover = none
  if not event.touch {
    @grip = :held(event.id, zoom.on_screen(event))
    point_at(event, camera)
  } else if edit @grip is :open(fingers) {
    fingers[event.id] = zoom.on_screen(event)
  }
}

pub fn leave() { @hover = none }

pub fn move(event: PointerEvent, camera: Camera) {
  claim if is_anothers(old @grip, event) { identical((@aim, @grip), old (@aim, @grip)) }

  pixel = zoom.on_screen(event)
  if @grip is :open(_) and not event.touch {
    offset = camera.offset_at(pixel)
    @hover = if offset.length() <= stride.longest { offset } else { none }
  }

  last = followed_to(event) else return
  if not event.touch { return point_at(event, camera) }

  if @grip is :open(_) and pixel.distance_to(last) < tap_slack { return }
  shift_aim(camera.offset_at(pixel) - camera.offset_at(last))
  @grip = :held(event.id, pixel)
}

pub fn lift(event: PointerEvent, camera: Camera) {
  claim if is_anothers(old @grip, event) { identical((@aim, @grip), old (@aim, @grip)) }

  if followed_to(event) is none { return }
  if @grip is :open(_) { point_at(event, camera) }
  @grip = :open(Map())
}

pub fn cancel(event: PointerEvent) {
  claim if is_anothers(old @grip, event) { identical((@aim, @grip), old (@aim, @grip)) }

  match edit @grip {
    :open(fingers) => _ = fingers.swap_remove(event.id)
    :held(id, _) => if id == event.id { @grip = :open(Map()) }
  }
}

// This is none for a pointer that can't steer.
fn followed_to(event: PointerEvent) -> Vector? {
  match @grip {
    :open(fingers) => fingers.get(event.id)
    :held(id, last) => if id == event.id { last } else { none }
  }
}

fn point_at(event: PointerEvent, camera: Camera) {
  @aim = camera.offset_at(zoom.on_screen(event)).limited_to(stride.longest)
}

pub fn key_down(event: KeyEvent, screen: Screen) {
  direction = direction_of(event.code) else return
  if event.ctrl or event.meta or event.alt { return }
  event.prevent_default()
  if event.repeat { return }
  @held_keys.add(event.code)
  @hover = none
  shift_aim(screen.on_blanket(direction) * mm_a_tap)
}

pub fn key_up(event: KeyEvent) { @held_keys.swap_remove(event.code) }

pub fn follow_keys(seconds: F64, screen: Screen) {
  for code in copy @held_keys {
    if direction_of(code) is some(direction) {
      shift_aim(screen.on_blanket(direction) * (mm_a_second * seconds))
    }
  }
}

fn shift_aim(by: Vector) { @aim = (@aim + by).limited_to(stride.longest) }
