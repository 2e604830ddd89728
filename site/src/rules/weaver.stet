// Makes up tartans.
import random { Rng }
import ./tartan { Color, Stripe, Tartan }

// A palette has three colors for broad stripes, a dark one to part them and two for fine lines.
pub table Palette | broad: [Int; 3]                | dark: Int | fine: [Int; 2] {
  rowan           | [0xc8322f, 0x1f6b4a, 0x24407e] | 0x151a2b  | [0xf2c744, 0xf6efdc]
  loch            | [0x2a5ca8, 0x2f8a62, 0x72b3d2] | 0x111f38  | [0xf6efdc, 0xe4513a]
  gorse           | [0xe9b52f, 0x4b7036, 0xb65427] | 0x24211c  | [0xd2302c, 0xf9f3df]
  heather         | [0x7c4597, 0x3f7f68, 0xd98bb0] | 0x251c3d  | [0xf7ecd4, 0xecbb4a]
  oatcake         | [0xeadbb7, 0xb9783f, 0x59819a] | 0x33261f  | [0xbf2b35, 0xfffaf0]
  bramble         | [0x982449, 0x1f7480, 0xe08a3c] | 0x1d1626  | [0x9fd8cf, 0xfbe9c9]
}

// A tartan whose stripes read the same in both directions, as most real ones do.
pub fn weave(edit rng: Rng, palette: Palette, repeat: Int) -> Tartan {
  require repeat >= 100

  (second, third) = if rng.chance(0.5) { (1, 2) } else { (2, 1) }
  var side = [
    stripe(palette.broad[second], repeat * rng.between(10, 15) / 100),
    stripe(palette.dark, repeat * rng.between(4, 7) / 100),
    stripe(palette.broad[third], repeat * rng.between(8, 12) / 100),
  ].list()
  side.insert(rng.below(2), stripe(palette.fine[0], rng.between(3, 4)))
  pivot = stripe(palette.fine[1], rng.between(4, 6))
  ground = stripe(palette.broad[0], repeat - pivot.width - 2 * side.sum(it => it.width))
  Tartan([ground] + side + [pivot] + side.reversed())
}

fn stripe(hex: Int, width: Int) -> Stripe {
  Stripe {
    color: Color { red: u8.wrap(hex >> 16), green: u8.wrap(hex >> 8), blue: u8.wrap(hex) },
    width,
  }
}
