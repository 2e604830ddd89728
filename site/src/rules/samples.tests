// Cloth that's simple enough to work out answers on by hand.
import ./cloth { Cloth, Grain, Panel }
import ./tartan { Color, Stripe, Tartan }

pub const black = Color { red: 0, green: 0, blue: 0 }
pub const white = Color { red: 200, green: 200, blue: 200 }

// Black and white stripes, each half of the repeat.
pub fn check(repeat: Size) -> Tartan {
  Tartan([Stripe { color: black, width: repeat / 2 }, Stripe { color: white, width: repeat / 2 }])
}

pub fn checked_cloth(repeat: Size, grain: Grain = :straight) -> Cloth {
  Cloth { panels: [Panel { tartan: check(repeat), grain, join: :hem, start: 0 }] }
}
