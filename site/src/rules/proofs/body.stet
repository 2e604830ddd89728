// Why a steady walk comes round. No turn lasts longer or bends the spine more than an about-turn
// does, and that's over within a second. The legs step evenly all along.
part of body

// How many degrees are left of an about-turn after this many ticks.
spec fn most_left_to_turn(ticks: Int) -> Int {
  claim 0 <= result <= 180

  if ticks <= 0 { return 180 }
  left = most_left_to_turn(ticks - 1)
  left - turn_for(left)
}

spec fn most_bend(ticks: Int) -> Int {
  claim 0 <= result <= 72

  if ticks <= 0 { return 72 }
  (most_bend(ticks - 1) + 2 * turn_for(most_left_to_turn(ticks - 1))) * 6 / 7
}

spec fn turn_for(left: Int) -> Int { min(left.ceil_div(7), most_degrees_a_tick) }

spec fn left_to_turn(posture: Posture, velocity: Point) -> Int {
  ((heading_of(velocity) - posture.heading + 180).floor_mod(360) - 180).abs()
}

proof fn turns_and_bends(posture: Posture, velocity: Point, left: Int, bend: Int) {
  require velocity != Point {}
  require left_to_turn(posture, velocity) <= left <= 180 and posture.bend.abs() <= bend <= 72
  claim left_to_turn(posture.after(velocity), velocity) <= left - turn_for(left)
  claim posture.after(velocity).bend.abs() <= (bend + 2 * turn_for(left)) * 6 / 7
}

proof fn settles(start: Posture, velocity: Point, ticks: Int) {
  require velocity != Point {} and ticks >= 0
  claim left_to_turn(after_walking(start, velocity, ticks), velocity) <= most_left_to_turn(ticks)
  claim after_walking(start, velocity, ticks).bend.abs() <= most_bend(ticks)

  if ticks > 0 {
    settles(start, velocity, ticks - 1)
    turns_and_bends(
      after_walking(start, velocity, ticks - 1),
      velocity,
      most_left_to_turn(ticks - 1),
      most_bend(ticks - 1),
    )
  }
}

proof fn is_settled_after_a_second(ticks: Int) {
  require ticks >= 60
  claim most_left_to_turn(ticks) == 0 and most_bend(ticks) == 0

  if ticks > 60 { is_settled_after_a_second(ticks - 1) }
}

proof fn steps_evenly(start: Posture, velocity: Point, ticks: Int) {
  require velocity != Point {} and ticks >= 0

  spec steps = steps_per_delay(velocity)
  claim after_walking(start, velocity, ticks).gait == (start.gait + ticks * steps) % delay

  if ticks > 0 { steps_evenly(start, velocity, ticks - 1) }
}
