// The magpie's round: it pecks at a dish, looks up and watches, and flies to a dish further on.
import math { pi, tau }
import ./blanket { Blanket }
import ./sight { Gaze }
import ./units { Vector, ticks_per_second }

const flight_ticks = 80

// It looks for a dish this many millimeters beyond where the chameleon will be after this many
// ticks, so that it can't simply be outrun.
const lead = 400.0
const foresight = 200.0

pub type Activity = pecking | watching | flying

// `ticks` counts from the start of the activity, which lasts for `duration`.
pub data Magpie {
  activity: Activity,
  ticks: Int = 0,
  duration: Int,
  facing: F64,
  perch: Vector,
  last_perch: Vector,
}

// The magpie on the first blanket is greedy and careless, and after the lessons it's keener.
fn watching_ticks(on: Blanket) -> Int {
  ticks_per_second * (if on.number == 1 { 3 } else if on.number < blanket.lessons { 5 } else { 6 })
}

fn pecking_ticks(on: Blanket) -> Int {
  ticks_per_second * (if on.number == 1 { 6 } else { 4 })
}

pub fn Magpie.new(on: Blanket, chameleon: Vector) -> Magpie {
  perch = dish_ahead(on, chameleon)
  facing = (chameleon - perch).angle()
  Magpie { activity: :pecking, duration: pecking_ticks(on), facing, perch, last_perch: perch }
}

fn dish_ahead(on: Blanket, chameleon: Vector) -> Vector {
  dishes = on.things.filter(thing => not thing.kind.is_tall).map(dish => dish.center)
  dishes.first_where(dish => dish.x >= chameleon.x + lead) else dishes[dishes.size - 1]
}

pub fn Magpie.progress(self) -> F64 { F64(@ticks) / F64(@duration) }

pub fn Magpie.place(self) -> Vector {
  if @activity != :flying { return @perch }
  @last_perch + (@perch - @last_perch) * (0.5 - 0.5 * (pi * @progress()).cos())
}

pub fn Magpie.gaze(self) -> Gaze {
  Gaze { eye: @place(), facing: @facing, is_watching: @activity == :watching }
}

// How many more ticks there are before it looks up, or if it's watching, before it looks away.
pub fn Magpie.ticks_to_change(self, on: Blanket) -> Int {
  @duration - @ticks + (if @activity == :flying { pecking_ticks(on) } else { 0 })
}

// It stares at the chameleon while it's alarmed, and otherwise scans that part of the blanket.
pub fn Magpie.tick(edit self, on: Blanket, chameleon: Vector, velocity: Vector, is_alarmed: Bool) {
  @ticks += 1
  if @ticks == @duration { @begin_next(on, chameleon + velocity * foresight) }

  at_chameleon = (chameleon - @perch).angle()
  goal = match @activity {
    :flying => (@perch - @last_perch).angle()
    :watching if not is_alarmed => at_chameleon + 0.75 * (tau * @progress()).sin()
    else => at_chameleon
  }

  @facing += ((goal - @facing + pi).floor_mod(tau) - pi) * 0.08
}

fn Magpie.begin_next(edit self, on: Blanket, expected: Vector) {
  @ticks = 0
  match @activity {
    :pecking => (@activity, @duration) = (:watching, watching_ticks(on))
    :flying => (@activity, @duration) = (:pecking, pecking_ticks(on))
    :watching => {
      (@last_perch, @perch) = (@perch, dish_ahead(on, expected))

      // It looks away for just as long whether or not it moves, so the player can learn the beat.
      (@activity, @duration) = if @perch == @last_perch {
        (:pecking, flight_ticks + pecking_ticks(on))
      } else {
        (:flying, flight_ticks)
      }
    }
  }
}
