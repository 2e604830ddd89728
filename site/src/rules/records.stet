// The player's best on each blanket that they've crossed.
import json { Json }
import ./blanket { Number, last_number }
import ./report { Medal }

// Medals add up over crossings, so they needn't all be won at once.
pub data Best { ticks: Size, medals: List<Medal> }
pub data Records { bests: Map<Int, Best> = Map() }

pub Best is Json
pub Records is Json

pub fn Records.add(edit self, number: Number, ticks: Size, medals: [Medal]) {
  claim @bests.get(number) is some(best)
    and best.ticks <= ticks
    and every medal in medals { best.medals.has(medal) }

  // Nothing that was earned is ever lost.
  claim every earlier_number, earlier in old @bests {
    @bests.get(earlier_number) is some(kept)
      and kept.ticks <= earlier.ticks
      and every medal in earlier.medals { kept.medals.has(medal) }
  }

  // And nothing is gained that wasn't earned, on this blanket or on another.
  claim every other: Int {
    other == number or @bests.get(other) == old @bests.get(other)
  }

  claim if @bests.get(number) is some(best) {
    before = (old @bests.get(number)) else Best { ticks, medals: [] }
    best.ticks == min(before.ticks, ticks)
      and every medal in best.medals { medals.has(medal) or before.medals.has(medal) }
  }

  edit best = @bests.get_or_insert(number, Best { ticks, medals: [] })
  best.ticks = min(best.ticks, ticks)
  best.medals.append(medals.filter(medal => not best.medals.has(medal)))
}

pub fn Records.first_uncrossed(self) -> Number {
  for number in 1..last_number {
    if not @bests.has(number) { return number }
  }

  last_number
}
