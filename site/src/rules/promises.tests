// The proofs say nothing of a hold that ends early, so these show that holds do last.
import ./blanket { Blanket, Number }
import ./moves { played, walk }

type Reach = Int where -200 <= it <= 200

test "every blanket has room where the chameleon starts" {
  for number in 1..=9999 {
    game = Game(Blanket(number))
    expect has_room(game.pose().place.in_mm(), game.blanket)
  }
}

test "two seconds after any walk, standing still hides every patch" (
  number: Number,
  aim: (Reach, Reach),
) {
  game = played(Blanket(number), :one, [walk(F64(aim.0), F64(aim.1), 100)])
  later = after_standing(game, 120)
  expect later.ticks() == 220 and later.now().mismatched == 0
}

test "on the first blanket, one repeat hides every patch from two seconds on, all the way home" {
  later = after_cruising(Game(Blanket(1)), Vector { x: 110.0 }, 2000)
  expect later.outcome == :home and later.moments[120..].all(moment => moment.mismatched == 0)
}

test "one repeat is safe up to a seam, where the patches that have crossed it show" {
  start = Game(Blanket(2))
  later = after_cruising(start, Vector { x: F64(start.panel().tartan.repeat()) }, 2000)
  expect later.outcome == :creeping and later.panel_number() == 1
  showing = later.patches_at(later.ticks()).filter(patch => patch.is_mismatched())
  expect showing.size > 0 and showing.all(patch => patch.place.in_mm().x >= 1500.0)
}
