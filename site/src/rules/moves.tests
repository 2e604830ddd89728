// The moves that tests play. ../playing.tests plays the same ones in the page.
import ./blanket { Blanket }
import ./game { Game }
import ./magpie { Magpies }
import ./units { Vector }

// An aim, and how many ticks it's held for.
pub data Move { aim: Vector, ticks: Int }

pub fn stand(ticks: Int) -> Move { walk(0.0, 0.0, ticks) }

// The aim is this many millimeters ahead of the chameleon and to its right.
pub fn walk(ahead: F64, right: F64, ticks: Int) -> Move {
  Move { aim: Vector { x: ahead, y: right }, ticks }
}

// Plays the moves, and returns what `reading` gave before them and after each of their ticks. So in
// a new crossing, a reading's position is its tick.
pub fn by_tick<T: Owned>(edit game: Game, moves: [Move], reading: fn(Game) -> T) -> List<T> {
  var readings: List<T> = [reading(game)]
  for move in moves {
    for _ in 0..move.ticks {
      game.tick(move.aim)
      readings.push(reading(game))
    }
  }

  readings
}

pub fn play(edit game: Game, moves: [Move]) { _ = by_tick(edit game, moves, it => it.ticks()) }

// A new crossing, after these moves.
pub fn played(take on: Blanket, magpies: Magpies, moves: [Move]) -> Game {
  var game = Game(on, magpies: magpies)
  play(edit game, moves)
  game
}
