// A tartan is one list of stripes, repeated along the cloth and again across it.

pub data Color { red: u8, green: u8, blue: u8 }

// A thread is a millimeter wide, so a stripe's width is also its number of threads.
pub data Stripe { color: Color, width: Size }

// A place on the cloth, as the numbers of the two threads that cross there.
pub data Crossing { warp: Int, weft: Int }

pub type Tartan { pub readonly stripes: List<Stripe>, threads: List<Color> }
  claim @threads.size > 0
  claim @threads.size == @stripes.sum(stripe => stripe.width)
  claim every index, stripe in @stripes {
    every thread in start_of(@stripes, index)..start_of(@stripes, index) + stripe.width {
      @threads.get(thread) == stripe.color
    }
  }

spec fn start_of(stripes: [Stripe], index: Int) -> Int {
  stripes[..index].sum(stripe => stripe.width)
}

pub fn Tartan.new(stripes: [Stripe]) -> Tartan {
  require stripes.sum(stripe => stripe.width) > 0
  claim result.stripes == stripes

  var threads = List<Color>()
  for stripe in stripes { threads.grow_by(stripe.width, stripe.color) }

  Tartan { stripes, threads }
}

// How many threads there are before the stripes begin again.
pub fn Tartan.repeat(self) -> Int {
  claim result == @stripes.sum(stripe => stripe.width) and result > 0

  @threads.size
}

fn Tartan.thread(self, number: Int) -> Color { @threads[number.floor_mod(@threads.size)] }

// The cloth's color where two threads cross is half of each.
pub fn Tartan.color_at(self, crossing: Crossing) -> Color {
  (one, other) = (@thread(crossing.warp), @thread(crossing.weft))
  Color {
    red: halfway(one.red, other.red),
    green: halfway(one.green, other.green),
    blue: halfway(one.blue, other.blue),
  }
}

fn halfway(one: u8, other: u8) -> u8 { u8((Int(one) + other) / 2) }

// In every repeat, each stripe begins where those before it end, and has its own width and color.
pub proof fn follows_its_stripes(tartan: Tartan, thread: i32, index: Size) {
  require index < tartan.stripes.size

  spec within = Int(thread).floor_mod(tartan.repeat()) - start_of(tartan.stripes, index)
  claim if 0 <= within < tartan.stripes[index].width {
    tartan.color_at(Crossing { warp: thread, weft: thread }) == tartan.stripes[index].color
  }
}

// Where any two stripes cross, in any repeat, the color is half of each.
pub proof fn mixes_its_stripes(tartan: Tartan, crossing: Crossing, warp: Size, weft: Size) {
  require is_in_stripe(tartan, crossing.warp, warp) and is_in_stripe(tartan, crossing.weft, weft)

  spec (one, other) = (tartan.stripes[warp].color, tartan.stripes[weft].color)
  spec mixed = tartan.color_at(crossing)
  claim mixed.red == (one.red + other.red) / 2
    and mixed.green == (one.green + other.green) / 2
    and mixed.blue == (one.blue + other.blue) / 2
}

spec fn is_in_stripe(tartan: Tartan, thread: Int, index: Size) -> Bool {
  index < tartan.stripes.size
    and 0
      <= thread.floor_mod(tartan.repeat()) - start_of(tartan.stripes, index)
      < tartan.stripes[index].width
}

// Two crossings that are whole repeats apart, along the cloth and across it, have the same color.
pub proof fn repeats_exactly(
  tartan: Tartan,
  one: Crossing,
  other: Crossing,
  along: Int,
  across: Int,
) {
  require other.warp == one.warp + along * tartan.repeat()
  require other.weft == one.weft + across * tartan.repeat()
  claim tartan.color_at(other) == tartan.color_at(one)

  same_remainder(one.warp, along, tartan.repeat())
  same_remainder(one.weft, across, tartan.repeat())
}

proof fn same_remainder(number: Int, times: Int, divisor: Int) {
  require divisor > 0
  claim (number + times * divisor).floor_mod(divisor) == number.floor_mod(divisor)
  decreases times.abs()

  if times > 0 { same_remainder(number, times - 1, divisor) }
  if times < 0 { same_remainder(number, times + 1, divisor) }
}
