// A blanket and all that's on it, which follow from its number alone.
import random { Rng }
import ./cloth { Cloth, Grain, Join, Panel }
import ./picnic { Kind, Thing }
import ./units { Vector }
import ./weaver { Palette }

// A type's message can't use a constant, so the one below has to be kept the same by hand.
pub const last_number = 9999

pub type Number = Int where 1 <= it <= last_number, "Blankets are numbered from 1 to 9999."

// Lengths are in millimeters. A blanket runs from x = 0 to its length, with y = 0 down the middle.
pub const half_width = 450.0
const panel_length = 1100
const run_up = 800
const column_spacing = 220
const hedge_overhang = 140.0

// The first blankets each bring in one new thing.
pub const lessons: Number = 5

pub data Blanket {
  number: Number,
  cloth: Cloth,
  length: F64,
  things: List<Thing>,
  flies: List<Vector>,
}

pub fn Blanket.new(number: Number) -> Blanket {
  var rng = random.new(number)
  first_palette = (number - 1) % Palette.all.size
  cloth = sew(edit rng, first_palette, joins_for(edit rng, number))
  length = run_up + cloth.panels.size * panel_length
  things = lay_picnic(edit rng, length, keeps_middle_clear: number <= 3)
  flies = place_flies(edit rng, things)
  Blanket { number, cloth, length: F64(length), things, flies }
}

pub fn Blanket.home_line(self) -> F64 { @length - hedge_overhang }

// The hedge begins at the home line, wherever its ragged leaves are drawn.
pub fn Blanket.is_in_hedge(self, place: Vector) -> Bool { place.x >= @home_line() }

fn joins_for(edit rng: Rng, number: Number) -> List<Join> {
  match number {
    1 => []
    2 => [:seam]
    3 => [:fold]
    4 => [:seam, :fold]
    5 => [:fold, :seam, :fold]
    else =>
      List.filled_by(rng.between(2, 3), _ => if rng.chance(0.5) { Join.seam } else { Join.fold })
  }
}

fn sew(edit rng: Rng, first_palette: Int, joins: [Join]) -> Cloth {
  var repeats = [110, 130, 150, 170], palette = first_palette
  rng.shuffle(edit repeats)
  tartan = weaver.weave(edit rng, Palette.all[palette], repeats[0])
  var panels: List<Panel> = [Panel { tartan, grain: :straight, join: :hem, start: 0 }]
  for index, join in joins {
    start = run_up / 2 + (index + 1) * panel_length
    if join == :fold {
      panels.push(fold(edit rng, panels[index], start))
    } else {
      palette = (palette + rng.between(1, Palette.all.size - 1)) % Palette.all.size
      other = weaver.weave(edit rng, Palette.all[palette], repeats[index + 1])
      panels.push(Panel { tartan: other, grain: :straight, join, start })
    }
  }

  Cloth { panels }
}

// A fold turns straight cloth to one side, and turned cloth straight again.
fn fold(edit rng: Rng, before: Panel, start: Int) -> Panel {
  grain: Grain = match before.grain {
    :straight => if rng.chance(0.5) { :turned_left } else { :turned_right }
    else => :straight
  }

  lean = -(grain.sine + before.grain.sine) / 3
  Panel { tartan: before.tartan, grain, join: :fold, start, lean }
}

// Things stand in columns, far enough apart to walk between. Dishes are off the middle, on one side
// and then the other, and tall things are between them.
fn lay_picnic(edit rng: Rng, length: Int, keeps_middle_clear: Bool) -> List<Thing> {
  (tall, dishes) = (Kind.all.filter(it => it.is_tall), Kind.all.filter(it => not it.is_tall))
  var things = List<Thing>(), side = if rng.chance(0.5) { 1 } else { -1 }, turn = rng.below(3)
  for x in 520..length - 60 by 2 * column_spacing {
    things.push(thing_at(dishes[turn % 3], x + column_spacing, side * rng.between(175, 225)))
    out = rng.between(if keeps_middle_clear { 120 } else { 0 }, 190)
    things.push(
      thing_at(tall[turn % 3], x, if rng.chance(0.35) { side * out } else { -side * out })
    )
    side = -side
    turn += 1
  }

  things.filter(thing => thing.center.x < F64(length - 160))
}

fn thing_at(kind: Kind, x: Int, y: Int) -> Thing {
  Thing { kind, center: Vector { x: F64(x), y: F64(y) } }
}

// Each fly is across the blanket from a dish, where it takes a slanting stride to reach it.
fn place_flies(edit rng: Rng, things: [Thing]) -> List<Vector> {
  dishes = things.filter(thing => not thing.kind.is_tall)
  rng.sample(dishes, min(dishes.size, 3))
    .map(dish => Vector { x: dish.center.x, y: -dish.center.y * 1.25 })
}
