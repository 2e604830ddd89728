// How a mouse and fingers on the blanket move the aim.
import ./art/camera { Camera }
import ./double_click
import ./rules/stride
import ./rules/units { Vector }
import ./steering
import ./zoom

// A finger that moves fewer pixels than this is tapping.
const tap_slack = 8.0

// The ring is open to the fingers that have come down, each at its pixel, until one slides or taps.
// The rest are then forgotten, and a pointer that's not named here can do nothing until it lifts.
// One that holds the ring has the pixel that its movement has been followed to.
type Grip = open(fingers: Map<Int, Vector>) | held(id: Int, last: Vector)

var grip = Grip.open(Map())

// Where a mouse is resting, from the chameleon. A press there would make it the aim.
pub var hover: Vector? = none

// Whether some other pointer is sliding the ring. The claims below say that this one then neither
// moves the ring nor takes it away.
spec fn is_anothers(grip: Grip, event: PointerEvent) -> Bool {
  grip is :held(id, _) and id != event.id
}

// A mouse puts the ring where it points. A finger would hide the ring, so it slides it from
// anywhere, as on a trackpad, and only a tap puts it under the finger.
pub fn press(event: PointerEvent, camera: Camera) {
  claim if is_anothers(old @grip, event) {
    identical((steering.aim, @grip), old (steering.aim, @grip))
  }

  if event.button != 0 or double_click.is_second_half(event) { return }
  if @grip is :held(id, _) and id != event.id { return }
  drop_hover()
  if not event.touch {
    @grip = :held(event.id, zoom.on_screen(event))
    point_at(event, camera)
  } else if edit @grip is :open(fingers) {
    fingers[event.id] = zoom.on_screen(event)
  }
}

pub fn move(event: PointerEvent, camera: Camera) {
  claim if is_anothers(old @grip, event) {
    identical((steering.aim, @grip), old (steering.aim, @grip))
  }

  pixel = zoom.on_screen(event)
  if @grip is :open(_) and not event.touch {
    offset = camera.offset_at(pixel)
    @hover = if offset.length() <= stride.longest { offset } else { none }
  }

  last = followed_to(event) else return
  if not event.touch { return point_at(event, camera) }

  if @grip is :open(_) and pixel.distance_to(last) < tap_slack { return }
  steering.shift_aim(camera.offset_at(pixel) - camera.offset_at(last))
  @grip = :held(event.id, pixel)
}

pub fn lift(event: PointerEvent, camera: Camera) {
  claim if is_anothers(old @grip, event) {
    identical((steering.aim, @grip), old (steering.aim, @grip))
  }

  if followed_to(event) is none { return }
  if @grip is :open(_) { point_at(event, camera) }
  @grip = :open(Map())
}

pub fn cancel(event: PointerEvent) {
  claim if is_anothers(old @grip, event) {
    identical((steering.aim, @grip), old (steering.aim, @grip))
  }

  match edit @grip {
    :open(fingers) => _ = fingers.swap_remove(event.id)
    :held(id, _) => if id == event.id { @grip = :open(Map()) }
  }
}

pub fn drop_hover() { @hover = none }

pub fn let_go() {
  @grip = :open(Map())
  drop_hover()
}

// This is none for a pointer that can't steer.
fn followed_to(event: PointerEvent) -> Vector? {
  match @grip {
    :open(fingers) => fingers.get(event.id)
    :held(id, last) => if id == event.id { last } else { none }
  }
}

fn point_at(event: PointerEvent, camera: Camera) {
  steering.aim_at(camera.offset_at(zoom.on_screen(event)))
}
