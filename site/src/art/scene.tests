import ../rules/samples { mate_at, played }

test "the mate pounces if it alone spotted the chameleon, and the first stays where it is" {
  game = played(2, :two, [(0.0, 380), (60.0, 400)])
  [first, mate] = birds_at_end(game, 1.0) else panic("there are two birds")
  expect game.outcome == :caught and first == game.now().magpie and mate.role == :mate
  expect mate.place().distance_to(game.pose().place.in_mm()) < 90.1
  expect birds_at_end(game, 0.0)[1].place() == mate_at(game, 575).place()
}

test "the first pounces if both spotted it" {
  game = played(6, :two, [(0.0, 240), (60.0, 400)])
  expect game.outcome == :caught and game.now().birds().all(bird => bird.is_alarmed)
  [mate, first] = birds_at_end(game, 1.0) else panic("there are two birds")
  expect game.now().mate == mate and first.role == :first and first.activity == :flying
}
