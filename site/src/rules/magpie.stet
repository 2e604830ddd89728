// The magpie's round: it pecks at a dish, looks up and watches, and flies to a dish further on.
// Its mate keeps the same beat a little later, but preens, and perches on the tall things. A bird
// that's still spotting skin as its time runs out lingers, and makes up for it by resting less.
import math { pi, tau }
import ./beat { counts_down }
import ./blanket { Blanket }
import ./picnic { Thing }
import ./sight { Gaze }
import ./skin { Patch }
import ./units { Vector, ticks_per_second }

const flight_ticks = 80
const linger_ticks = ticks_per_second
const shortest_lull = 3 * ticks_per_second

// The first looks for a dish this many millimeters beyond where the chameleon will be after this
// many ticks, so that it can't simply be outrun. The mate looks as far into the future.
const lead = 400.0
const foresight = 200.0

// How many birds a crossing is against.
pub table Magpies | title: Str {
  one             | "One magpie"
  two             | "Two magpies"
}

pub type Activity = pecking | preening | watching | flying

// A bird looks up and away `lag` ticks after the first does.
pub table Role | lag: Int | at_rest: Activity {
  first        | 0        | :pecking
  mate         | 140      | :preening
}

// `ticks` counts from the start of the activity, which lasts for `duration`. A bird is alarmed if
// it spotted some skin itself, in the last tick. It has lingered from the first extra tick of a
// watch until it next looks up.
pub data Magpie {
  role: Role,
  activity: Activity,
  ticks: Int = 0,
  duration: Int,
  facing: F64,
  perch: Vector,
  last_perch: Vector,
  is_alarmed: Bool = false,
  has_lingered: Bool = false,
}

// The magpie on the first blanket is greedy and careless, and after the lessons it's keener.
fn watching_ticks(on: Blanket) -> Int {
  ticks_per_second * (if on.number == 1 { 3 } else if on.number < blanket.lessons { 5 } else { 6 })
}

fn pecking_ticks(on: Blanket) -> Int {
  ticks_per_second * (if on.number == 1 { 6 } else { 4 })
}

// The mate is the last to look away, so its lingering comes out of the lull between two watches.
// That must last for three seconds, and only the first blanket's has a second to spare.
fn can_linger(role: Role, on: Blanket) -> Bool {
  lull = flight_ticks + pecking_ticks(on) - Role.mate.lag
  role == :first or lull - linger_ticks >= shortest_lull
}

pub fn Magpie.new(on: Blanket, chameleon: Vector, role: Role = :first) -> Magpie {
  perch = perch_for(role, on, chameleon)
  facing = (chameleon - perch).angle()
  duration = pecking_ticks(on) + role.lag
  Magpie { role, activity: role.at_rest, duration, facing, perch, last_perch: perch }
}

fn perch_for(role: Role, on: Blanket, chameleon: Vector) -> Vector {
  match role {
    :first => dish_ahead(on, chameleon)
    :mate => tall_thing_nearest(on, chameleon).center
  }
}

fn dish_ahead(on: Blanket, chameleon: Vector) -> Vector {
  dishes = on.things.filter(thing => not thing.kind.is_tall).map(dish => dish.center)
  dishes.first_where(dish => dish.x >= chameleon.x + lead) else dishes[dishes.size - 1]
}

// This measures in whole specks, so that rounding can't settle a tie.
fn tall_thing_nearest(on: Blanket, chameleon: Vector) -> Thing {
  claim any thing in on.things { identical(thing, result) }
  claim result.kind is :teapot | :melon | :hat

  // No other is nearer along the blanket's length, or as near and closer to the hedge.
  claim every other in on.things {
    (here, chosen) = (chameleon.in_specks().x, result.center.in_specks().x)
    rival = other.center.in_specks().x
    if other.kind is :teapot | :melon | :hat {
      (chosen - here).abs() < (rival - here).abs()
        or ((chosen - here).abs() == (rival - here).abs() and chosen >= rival)
    }
  }

  nearest = on.things.filter(thing => thing.kind.is_tall).min_by(thing => {
    along = thing.center.in_specks().x
    ((along - chameleon.in_specks().x).abs(), -along)
  })

  nearest else panic("every blanket has a teapot")
}

pub fn Magpie.progress(self) -> F64 { F64(@ticks) / F64(@duration) }

pub fn Magpie.place(self) -> Vector {
  if @activity != :flying { return @perch }
  @last_perch + (@perch - @last_perch) * (0.5 - 0.5 * (pi * @progress()).cos())
}

pub fn Magpie.gaze(self) -> Gaze {
  Gaze { eye: @place(), facing: @facing, is_watching: @activity == :watching }
}

// How many more ticks there are before it looks up, or if it's watching, before it's due to look
// away.
pub fn Magpie.ticks_to_change(self, on: Blanket) -> Int {
  @duration - @ticks + (if @activity == :flying { @resting_ticks(on) } else { 0 })
}

fn Magpie.resting_ticks(self, on: Blanket) -> Int {
  pecking_ticks(on) - (if @has_lingered { linger_ticks } else { 0 })
}

pub spec fn spots_skin(bird: Magpie, patches: [Patch], on: Blanket) -> Bool {
  any patch in patches {
    patch.shown != patch.beneath and bird.gaze().can_see(patch.place.in_mm(), on)
  }
}

// The bird a tick later, once it has moved and looked. It takes no notice of the other bird.
pub fn Magpie.after_move_and_look(
  self,
  on: Blanket,
  chameleon: Vector,
  velocity: Vector,
  patches: [Patch],
) -> Magpie {
  claim counts_down(self, result, on.number)
  claim result.is_alarmed == spots_skin(result, patches, on)

  var bird = copy self
  bird.move(on, chameleon, velocity)
  gaze = bird.gaze()
  Magpie { ..bird, is_alarmed: patches.any(patch => gaze.spots(patch, on)) }
}

// Moves the bird on by a tick, without looking, so it stays as alarmed as it was. It stares at the
// chameleon while it's alarmed or lingering, and otherwise scans that part of the blanket.
pub fn Magpie.move(edit self, on: Blanket, chameleon: Vector, velocity: Vector) {
  @ticks += 1
  if @ticks == @duration { @begin_next(on, chameleon + velocity * foresight) }

  at_chameleon = (chameleon - @perch).angle()
  is_staring = @is_alarmed or @has_lingered
  goal = match @activity {
    :flying => (@perch - @last_perch).angle()
    :watching if not is_staring => at_chameleon + 0.75 * (tau * @progress()).sin()
    else => at_chameleon
  }

  @facing += ((goal - @facing + pi).floor_mod(tau) - pi) * 0.08
}

fn Magpie.begin_next(edit self, on: Blanket, expected: Vector) {
  @ticks = 0
  match @activity {
    :pecking | :preening =>
      (@activity, @duration, @has_lingered) = (:watching, watching_ticks(on), false)
    :flying => (@activity, @duration) = (@role.at_rest, @resting_ticks(on))
    :watching if @is_alarmed and not @has_lingered and can_linger(@role, on) =>
      (@duration, @has_lingered) = (linger_ticks, true)
    :watching => {
      (@last_perch, @perch) = (@perch, perch_for(@role, on, expected))

      // It looks away for just as long whether or not it moves, so the player can learn the beat.
      (@activity, @duration) = if @perch == @last_perch {
        (@role.at_rest, flight_ticks + @resting_ticks(on))
      } else {
        (:flying, flight_ticks)
      }
    }
  }
}
