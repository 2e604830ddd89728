import ./cloth { Grain }
import ./samples { checked_cloth }

type Speed = Int where -1500 <= it <= 1500
type Repeats = Int where -2 <= it <= 2

fn walk(edit skin: Skin, velocity: Point, ticks: Int) {
  for _ in 0..ticks {
    last = skin.poses[skin.poses.size - 1]
    skin.move_to(Pose { place: last.place.plus(velocity), posture: last.posture.after(velocity) })
  }
}

fn mismatched_now(skin: Skin, ground: Cloth) -> Int {
  skin.patches_at(ground, skin.poses.size - 1).count(patch => patch.is_mismatched())
}

test "the skin shows what a queue of the colors beneath it gives, two seconds on" {
  ground = checked_cloth(100)
  var skin = Skin(Pose { place: Point {} })
  walk(edit skin, Point { x: 333, y: 100 }, 90)
  walk(edit skin, Point { x: -50, y: -777 }, 110)

  var queue = List.filled(120, skin.patches_at(ground, 0).map(patch => patch.beneath))
  for tick in 0..=200 {
    patches = skin.patches_at(ground, tick)
    queue.push(patches.map(patch => patch.beneath))
    expect patches.map(patch => patch.shown) == queue.remove(0)
  }
}

test "three seconds at any cruising speed hide every patch" (
  grain: Grain,
  along: Repeats,
  across: Repeats,
  before: (Speed, Speed),
) {
  ground = checked_cloth(100, grain: grain)
  var skin = Skin(Pose { place: Point {} })
  walk(edit skin, Point { x: before.0, y: before.1 }, 50)
  walk(edit skin, ground.panels[0].velocity_for(along, across), 180)
  expect mismatched_now(skin, ground) == 0
}

test "setting off shows for two seconds, and an about-turn for nearly three" {
  ground = checked_cloth(100)
  (speed, ticks) = each((500, 120), (-500, 171))
  var skin = Skin(Pose { place: Point {} })
  walk(edit skin, Point { x: speed }, ticks - 1)
  expect mismatched_now(skin, ground) > 0
  walk(edit skin, Point { x: speed }, 1)
  expect mismatched_now(skin, ground) == 0
}

test "half a repeat shows every patch" {
  ground = checked_cloth(100)
  var skin = Skin(Pose { place: Point {} })
  walk(edit skin, Point { x: 250 }, 180)
  expect mismatched_now(skin, ground) == spots.size
}

test "stopping shows too, until the skin has caught up" {
  ground = checked_cloth(100)
  var skin = Skin(Pose { place: Point {} })
  walk(edit skin, Point { x: 500 }, 180)
  walk(edit skin, Point {}, 60)
  expect mismatched_now(skin, ground) > spots.size * 9 / 10
  walk(edit skin, Point {}, 60)
  expect mismatched_now(skin, ground) == 0
}
