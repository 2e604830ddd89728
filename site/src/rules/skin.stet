// The late skin. It remembers where the body has been, and so what was under each patch.
import ./anatomy { Spot, spots }
import ./body { Pose }
import ./cloth { Cloth }
import ./tartan { Color }
import ./units { Point, delay }

pub data Patch { place: Point, shown: Color, beneath: Color }

pub fn Patch.is_mismatched(self) -> Bool { @shown != @beneath }

// `poses` has one for each tick so far. Before the first, the chameleon had been standing still.
pub type Skin { pub readonly poses: List<Pose> }
  claim @poses.size > 0

pub fn Skin.new(start: Pose) -> Skin {
  claim result.poses == [start]

  Skin { poses: [start] }
}

pub fn Skin.move_to(edit self, pose: Pose) {
  claim @poses == old @poses + [pose]

  @poses.push(pose)
}

pub fn Skin.pose_remembered_at(self, tick: Size) -> Pose { @poses[max(tick - delay, 0)] }

// Whether the last two seconds were all spent at this velocity, and ended in the posture that they
// began in. Their two ends can agree by chance, and then the skin matches for just a moment.
pub fn Skin.has_caught_up(self, velocity: Point) -> Bool {
  claim result == is_repeating(@poses, velocity)

  last = @poses.size - 1
  (earlier, now) = (@pose_remembered_at(last), @poses[last])
  for tick in last - delay..last {
    if @poses[max(tick + 1, 0)] != @poses[max(tick, 0)].after(velocity) { return false }
  }

  now.posture == earlier.posture
    and now.place.x == earlier.place.x + delay * velocity.x
    and now.place.y == earlier.place.y + delay * velocity.y
}

// Proofs use this in place of `has_caught_up`, whose sums could overflow.
pub spec fn is_repeating(poses: [Pose], velocity: Point) -> Bool {
  last = poses.size - 1
  poses.size > 0
    and poses[last].posture == poses[max(last - delay, 0)].posture
    and cloth.is_delay_later(poses[max(last - delay, 0)].place, velocity, poses[last].place)
    and every tick in last - delay..last {
      is_a_tick_later(poses[max(tick, 0)], velocity, poses[max(tick + 1, 0)])
    }
}

pub spec fn is_a_tick_later(from: Pose, velocity: Point, to: Pose) -> Bool {
  to.posture == from.posture.after(velocity)
    and to.place.x == from.place.x + velocity.x
    and to.place.y == from.place.y + velocity.y
}

pub proof fn keeps_repeating(poses: [Pose], next: Pose, velocity: Point) {
  require is_repeating(poses, velocity) and is_a_tick_later(poses[poses.size - 1], velocity, next)
  claim is_repeating(poses + [next], velocity)
}

pub fn Skin.patches_at(self, cloth: Cloth, tick: Size) -> List<Patch> {
  require tick < @poses.size
  spec two_seconds_before = if tick < 120 { 0 } else { tick - 120 }
  claim result.size == spots.size
  claim every index, patch in result {
    patch.place == @poses[tick].place_of(spots[index])
      and patch.beneath == cloth.color_at(patch.place)
      and patch.shown == cloth.color_at(@poses[two_seconds_before].place_of(spots[index]))
  }

  (earlier, now) = (@pose_remembered_at(tick), @poses[tick])
  spots.map(spot => patch_for(spot, cloth, earlier, now))
}

fn patch_for(spot: Spot, cloth: Cloth, earlier: Pose, now: Pose) -> Patch {
  place = now.place_of(spot)
  Patch { place, shown: cloth.color_at(earlier.place_of(spot)), beneath: cloth.color_at(place) }
}

// A patch matches if the body has come round to the same posture, whole repeats further on, and the
// patch hasn't crossed a join.
pub proof fn cruising_is_safe(
  spot: Spot,
  ground: Cloth,
  earlier: Pose,
  now: Pose,
  along: Int,
  across: Int,
) {
  spec number = ground.panel_number_at(earlier.place_of(spot))

  require ground.panel_number_at(now.place_of(spot)) == number
  require now.posture == earlier.posture
  require cloth.is_delay_later(
    earlier.place,
    ground.panels[number].velocity_for(along, across),
    now.place,
  )

  claim not patch_for(spot, ground, earlier, now).is_mismatched()

  cloth.repeats_between_joins(ground, earlier.place_of(spot), now.place_of(spot), along, across)
}
