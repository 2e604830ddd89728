import ../rules/blanket { Blanket }
import ../rules/moves { played, stand, walk }
import ../rules/samples { mate_at }

test "the mate pounces if it alone spotted the chameleon, and the first stays where it is" {
  game = played(Blanket(1), :two, [stand(540), walk(60.0, 0.0, 400)])
  expect game.ticks() == 731 and mate_at(game, 731).has_lingered
  [first, mate] = birds_at_end(game, 1.0) else panic("there are two birds")
  expect game.outcome == :caught and first == game.now().magpie and mate.role == :mate
  expect mate.place().distance_to(game.pose().place.in_mm()) < 90.1
  expect birds_at_end(game, 0.0)[1].place() == mate_at(game, 731).place()
}

test "the first pounces if both spotted it, in its usual watch or as it lingers" {
  (number, wait) = each((6, 240), (2, 380))
  game = played(Blanket(number), :two, [stand(wait), walk(60.0, 0.0, 400)])
  expect game.outcome == :caught and game.now().birds().all(bird => bird.is_alarmed)
  [mate, first] = birds_at_end(game, 1.0) else panic("there are two birds")
  expect game.now().mate == mate and first.role == :first and first.activity == :flying
}
