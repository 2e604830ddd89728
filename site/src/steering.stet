// The player's aim, which pointers.stet and keys.stet move. It stays where it's left, like a cruise
// control.
import ./keys
import ./pointers
import ./rules/stride
import ./rules/units { Vector }

// Where the player wants the chameleon to be in two seconds, from where it is.
pub var aim = Vector {}

pub fn aim_at(offset: Vector) { @aim = offset.limited_to(stride.longest) }

pub fn shift_aim(by: Vector) { aim_at(@aim + by) }

pub fn stop() {
  @aim = Vector {}
  let_go()
}

// Forgets the keys and the drag, for when their ends might never be heard.
pub fn let_go() {
  keys.let_go()
  pointers.let_go()
}
