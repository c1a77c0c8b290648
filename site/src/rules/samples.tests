// A small tree for the tests, with each branch's limit after its letter.
//
//     lane  -2     -1     0     1
//
//           F2                        500, out of reach
//              \
//           E3 --- D5                 350, 330
//                     \
//           C2         |              240
//              \       |        B6    220
//                 A4 - | ------/      200
import ./game { Game, Throw }
import ./orchard { Puzzle }
import ./shoes { Child, Kind, Shoe }
import ./tree { Fork, Tree }

pub const a: Size = 0
pub const b: Size = 1
pub const c: Size = 2
pub const d: Size = 3
pub const e: Size = 4
pub const f: Size = 5

pub fn sapling() -> Tree {
  Tree.of([
    Fork { lane: -1, height: 200, parent: none, limit: 4 },
    Fork { lane: 1, height: 220, parent: none, limit: 6 },
    Fork { lane: -2, height: 240, parent: a, limit: 2 },
    Fork { lane: -1, height: 330, parent: none, limit: 5 },
    Fork { lane: -2, height: 350, parent: d, limit: 3 },
    Fork { lane: -2, height: 500, parent: d, limit: 2 },
  ]) else panic("the sample tree isn't upright")
}

pub fn mine(kind: Kind, fork: Size? = none) -> Shoe { Shoe { owner: Child.first, kind, fork } }
pub fn theirs(kind: Kind, fork: Size? = none) -> Shoe { Shoe { owner: Child.second, kind, fork } }

pub fn game_of(shoes: [Shoe]) -> Game {
  Game.start(sapling(), shoes) else panic("those shoes don't start a game")
}

// A puzzle after some throws, each of which is a shoe's number and a fork's.
pub fn played(puzzle: Puzzle, throws: [(Size, Size)]) -> Game {
  var game = puzzle.deal.game()
  for (shoe, fork) in throws { game = game.after(Throw { shoe, fork }) }
  game
}
