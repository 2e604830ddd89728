// How a crossing went: its trail of steps, and the medals that it earned.
import json { Json }
import ./blanket { Blanket }
import ./game { Game }
import ./magpie { Magpies }
import ./moment { Moment }
import ./sight { Suspicion, pounce_at }
import ./units { ticks_per_second }

const step_length = 26.0
const par_mm_a_second = 50.0

// A step lasts from tick `first` to tick `last`, with any standing still on the way. It's as
// visible as its worst tick, which had `mismatched` patches showing.
pub data Step { first: Size, last: Size, mismatched: Size, was_spotted: Bool }

spec fn sums_up(step: Step, moments: [Moment]) -> Bool {
  step.first <= step.last < moments.size
    and every tick in step.first..=step.last { moments[tick].mismatched <= step.mismatched }
    and any tick in step.first..=step.last { moments[tick].mismatched == step.mismatched }
    and step.was_spotted == any tick in step.first..=step.last { moments[tick].spotted > 0 }
}

pub fn trail(game: Game) -> List<Step> {
  claim every step in result { sums_up(step, game.moments) }

  // No tick is left out.
  claim result.size > 0 and result[0].first == 0 and result[result.size - 1].last == game.ticks()
  claim every index in 1..result.size { result[index].first == result[index - 1].last + 1 }

  var steps = List<Step>(), first: Size = 0, footfall = game.skin.poses[0].place.in_mm()
  for tick, pose in game.skin.poses {
    if pose.place.in_mm().distance_to(footfall) >= step_length or tick == game.ticks() {
      steps.push(step_over(game.moments, first, tick))
      (first, footfall) = (tick + 1, pose.place.in_mm())
    }
  }

  steps
}

fn step_over(moments: [Moment], first: Size, last: Size) -> Step {
  require first <= last < moments.size
  claim result.first == first and result.last == last and sums_up(result, moments)

  var mismatched = moments[first].mismatched, was_spotted = false
  for tick in first..=last {
    mismatched = max(mismatched, moments[tick].mismatched)
    if moments[tick].spotted > 0 { was_spotted = true }
  }

  Step { first, last, mismatched, was_spotted }
}

pub table Medal | title: Str    | demand: Str {
  unnoticed     | "Unnoticed"   | "Keep suspicion to 20%"
  smooth        | "Smooth"      | "Make 40% of your steps invisible"
  well_fed      | "Well fed"    | "Eat every fly"
  two_for_joy   | "Two for joy" | "Make par, and go Unnoticed"
}

pub Medal is Json

pub fn medals_against(magpies: Magpies) -> List<Medal> {
  Medal.all.filter(medal => medal != :two_for_joy or magpies == :two)
}

pub fn par_seconds(on: Blanket) -> F64 { on.length / par_mm_a_second }

pub fn is_within_par(game: Game) -> Bool {
  F64(game.ticks()) <= par_seconds(game.blanket) * F64(ticks_per_second)
}

pub data Report { steps: List<Step>, invisible_steps: Size, peak: Suspicion, medals: List<Medal> }

pub fn Report.new(game: Game) -> Report {
  claim if game.outcome != :home { result.medals.is_empty() }
  claim result.steps == trail(game)
  claim result.invisible_steps == result.steps.count(step => step.mismatched == 0)
  claim every moment in game.moments { moment.suspicion <= result.peak }
  claim any moment in game.moments { moment.suspicion == result.peak }

  // Getting home wins just the medals whose demands were met, as the page words them.
  claim if game.outcome == :home {
    result.medals.has(:unnoticed) == (100 * result.peak <= 20 * pounce_at)
      and result.medals.has(:smooth) == (100 * result.invisible_steps >= 40 * result.steps.size)
      and result.medals.has(:well_fed) == (game.meals.size == game.blanket.flies.size)
  }

  // Par is a second for each 50 mm of the blanket's length, and equalling it counts.
  claim result.medals.has(:two_for_joy)
    == (game.outcome == :home
      and game.magpies == :two
      and F64(game.ticks()) <= game.blanket.length / 50.0 * 60.0
      and 100 * result.peak <= 20 * pounce_at)

  steps = trail(game)
  invisible_steps = steps.count(step => step.mismatched == 0)
  peak = game.moments.map(moment => moment.suspicion).max() else panic("a game has a first moment")
  is_unnoticed = 5 * peak <= pounce_at
  medals = medals_against(game.magpies).filter(
    medal => game.outcome == :home and match medal {
      :unnoticed => is_unnoticed
      :smooth => 5 * invisible_steps >= 2 * steps.size
      :well_fed => game.meals.size == game.blanket.flies.size
      :two_for_joy => is_unnoticed and is_within_par(game)
    }
  )
  Report { steps, invisible_steps, peak, medals }
}
