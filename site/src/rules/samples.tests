// A small tree for the tests, with each branch's limit after its letter.
//
//     lane  -2     -1     0     1
//
//           F2                        500, out of reach
//              \
//           E3 --- D5                 350, 330
//                     \
//           C2         |              240
//              \       |        B6    220
//                 A4 - | ------/      200
import ./bout { Bout }
import ./game { Game, Throw }
import ./orchard { Puzzle }
import ./shoes { Child, Kind, Shoe }
import ./tree { Fork, Tree }

pub const a: Size = 0
pub const b: Size = 1
pub const c: Size = 2
pub const d: Size = 3
pub const e: Size = 4
pub const f: Size = 5

pub fn sapling() -> Tree {
  Tree.of([
    Fork { lane: -1, height: 200, parent: none, limit: 4 },
    Fork { lane: 1, height: 220, parent: none, limit: 6 },
    Fork { lane: -2, height: 240, parent: a, limit: 2 },
    Fork { lane: -1, height: 330, parent: none, limit: 5 },
    Fork { lane: -2, height: 350, parent: d, limit: 3 },
    Fork { lane: -2, height: 500, parent: d, limit: 2 },
  ]) else panic("the sample tree isn't upright")
}

pub fn mine(kind: Kind, fork: Size? = none) -> Shoe { Shoe { owner: Child.first, kind, fork } }
pub fn theirs(kind: Kind, fork: Size? = none) -> Shoe { Shoe { owner: Child.second, kind, fork } }

pub fn game_of(shoes: [Shoe]) -> Game {
  Game.start(sapling(), shoes) else panic("those shoes don't start a game")
}

// A puzzle after some throws, each of which is a shoe's number and a fork's.
pub fn played(puzzle: Puzzle, throws: [(Size, Size)]) -> Game {
  var game = puzzle.deal.game()
  for (shoe, fork) in throws { game = game.after(Throw { shoe, fork }) }
  game
}

pub fn fork_number(letter: Char) -> Size { Int(letter) - Int('A') }

// The thrower's first shoe of a kind, at the fork with this letter.
pub fn throw_of(game: Game, kind: Kind, letter: Char) -> Throw {
  fork = fork_number(letter)
  game.throws().first_where(throw => game.shoes[throw.shoe].kind == kind and throw.fork == fork)
    else panic("that throw isn't allowed")
}

// A game between friends.
pub fn bout_of(puzzle: Puzzle, throws: [(Kind, Char)]) -> Bout {
  var bout = Bout { site: :puzzle(puzzle), rival: none }
  for (kind, letter) in throws {
    bout = bout.followed_by(throw_of(bout.replay().1, kind, letter))
  }

  bout
}

// Blue's skate completes Red's pair.
pub fn gift_to_red() -> Bout { bout_of(:windfall, [(:clog, 'G'), (:skate, 'F')]) }

// Red misses a win with the first throw, and wins after Blue's slip at the fourth.
pub fn bumper_bout() -> Bout {
  bout_of(:bumper, [
    (:skate, 'C'), (:skate, 'D'), (:clog, 'F'), (:skate, 'E'), (:skate, 'C'), (:clog, 'E'),
    (:skate, 'G'),
  ])
}

pub fn loss_to_wren() -> Bout {
  Bout {
    ..bout_of(:windfall, [(:clog, 'A'), (:skate, 'E'), (:flip_flop, 'C'), (:skate, 'C')]),
    rival: :wren,
  }
}

// Red misses a turn before the last throw, with which Blue wins.
pub fn bout_with_missed_turn() -> Bout {
  bout_of(:windfall, [
    (:flip_flop, 'B'), (:skate, 'E'), (:skate, 'G'), (:flip_flop, 'G'), (:clog, 'E'),
    (:sneaker, 'A'), (:clog, 'C'),
  ])
}

// Both children throw a skate that falls straight back, until they're called in.
pub fn skates_until_dusk(puzzle: Puzzle, letter: Char) -> Bout {
  bout_of(puzzle, List.filled(20, (Kind.skate, letter)))
}
