// Cloth and blankets that are simple enough to work out answers on by hand.
import ./blanket { Blanket }
import ./cloth { Cloth, Grain, Panel }
import ./game { Game }
import ./magpie { Magpie }
import ./picnic { Thing }
import ./tartan { Color, Stripe, Tartan }
import ./units { Vector }

pub const black = Color { red: 0, green: 0, blue: 0 }
pub const white = Color { red: 200, green: 200, blue: 200 }

// Black and white stripes, each half of the repeat.
pub fn check(repeat: Size) -> Tartan {
  Tartan([Stripe { color: black, width: repeat / 2 }, Stripe { color: white, width: repeat / 2 }])
}

pub fn checked_cloth(repeat: Size, grain: Grain = :straight) -> Cloth {
  Cloth { panels: [Panel { tartan: check(repeat), grain, join: :hem, start: 0 }] }
}

// A check with a repeat of 100 mm, which has one dish for the magpie and nothing to hide behind.
pub fn bare_blanket() -> Blanket {
  Blanket {
    number: 2,
    cloth: checked_cloth(100),
    length: 1500.0,
    things: [Thing { kind: :pie, center: Vector { x: 1000.0, y: -250.0 } }],
    flies: [],
  }
}

pub fn mate_at(game: Game, tick: Size) -> Magpie {
  game.moments[tick].mate else panic("this crossing is against one magpie")
}

pub fn peak_of(game: Game) -> Int? { game.moments.map(moment => moment.suspicion).max() }
