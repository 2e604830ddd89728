// The blanket's cloth is a row of panels. Each has one tartan lying one way, and begins at a seam
// or a fold.
import ./tartan { Color, Crossing, Tartan }
import ./units { Point, delay, specks_per_mm }

// Which way the warp runs, as a cosine and a sine in fifths. Folding cloth along a crease with a
// slope of one in three turns it by the angle of a 3-4-5 triangle, so its repeat stays exact.
pub table Grain | cosine: Int | sine: Int {
  straight      | 5           | 0
  turned_left   | 4           | -3
  turned_right  | 4           | 3
}

// A seam brings in another tartan, and a fold turns the same one.
pub type Join = hem | seam | fold

// `start` is where the join crosses the blanket's middle line, in millimeters. It moves on by
// `lean` for every three to the right.
pub data Panel { tartan: Tartan, grain: Grain, join: Join, start: Int, lean: Int = 0 }

// How far a point is past the join, along the blanket's length, in thirds of a speck.
fn Panel.thirds_past_join(self, point: Point) -> Int {
  3 * (point.x - @start * specks_per_mm) - @lean * point.y
}

fn Panel.has_begun(self, point: Point) -> Bool { @thirds_past_join(point) >= 0 }

// Whether a point is within this many millimeters of the join, on either side, and moving closer.
pub fn Panel.is_join_ahead(self, point: Point, velocity: Point, distance: Int) -> Bool {
  past = @thirds_past_join(point)
  change = 3 * velocity.x - @lean * velocity.y
  @join != :hem
    and past.abs() <= 3 * distance * specks_per_mm
    and ((past < 0 and change > 0) or (past > 0 and change < 0))
}

fn Panel.crossing_at(self, point: Point) -> Crossing {
  Crossing {
    warp: (@grain.cosine * point.x + @grain.sine * point.y).floor_div(5 * specks_per_mm),
    weft: (@grain.cosine * point.y - @grain.sine * point.x).floor_div(5 * specks_per_mm),
  }
}

pub fn Panel.color_at(self, point: Point) -> Color { @tartan.color_at(@crossing_at(point)) }

// The movement in each tick that covers this many repeats while the skin catches up.
pub fn Panel.velocity_for(self, along: Int, across: Int) -> Point {
  Point {
    x: @tartan.repeat() * (along * @grain.cosine - across * @grain.sine),
    y: @tartan.repeat() * (along * @grain.sine + across * @grain.cosine),
  }
}

pub data Cloth { panels: List<Panel> } where panels.size > 0

// Whether a point is on the line where a panel begins, or nearer home than that. It's in thirds of
// a speck, and is kept apart from `has_begun`, which it checks.
spec fn is_past_join(panel: Panel, point: Point) -> Bool {
  3 * point.x >= 3 * panel.start * specks_per_mm + panel.lean * point.y
}

// A point is on a panel if it's past that panel's join, and short of every later one.
spec fn is_on_panel(cloth: Cloth, number: Size, point: Point) -> Bool {
  number < cloth.panels.size
    and (number == 0 or is_past_join(cloth.panels[number], point))
    and every later in number + 1..cloth.panels.size {
      not is_past_join(cloth.panels[later], point)
    }
}

pub fn Cloth.panel_number_at(self, point: Point) -> Size {
  claim result < @panels.size and is_on_panel(self, result, point)

  @panels.find_last_where(panel => panel.has_begun(point)) else 0
}

pub fn Cloth.color_at(self, point: Point) -> Color {
  claim every number, panel in @panels {
    if is_on_panel(self, number, point) { result == panel.color_at(point) }
  }

  @panels[@panel_number_at(point)].color_at(point)
}

pub spec fn is_delay_later(from: Point, velocity: Point, to: Point) -> Bool {
  to.x == from.x + delay * velocity.x and to.y == from.y + delay * velocity.y
}

// Between one join and the next, the cloth has the same color any whole number of repeats away.
pub proof fn repeats_between_joins(cloth: Cloth, from: Point, to: Point, along: Int, across: Int) {
  spec panel = cloth.panels[cloth.panel_number_at(from)]

  require cloth.panel_number_at(to) == cloth.panel_number_at(from)
  require is_delay_later(from, panel.velocity_for(along, across), to)

  claim cloth.color_at(to) == cloth.color_at(from)

  tartan.repeats_exactly(
    panel.tartan,
    panel.crossing_at(from),
    panel.crossing_at(to),
    along,
    across,
  )
}
