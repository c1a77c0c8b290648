import ./game { Throw }

// Red's clog at G, a flip-flop at D in reply, and Red's skate at F.
const win: List<Throw> = [
  Throw { shoe: 1, fork: 6 },
  Throw { shoe: 5, fork: 3 },
  Throw { shoe: 2, fork: 5 },
]

test "a puzzle keeps the stars of its best win" {
  var trophies = Trophies()
  trophies.award(Bout { rival: :mo, throws: win })
  trophies.award(Bout { rival: :pip, throws: win })
  expect trophies.stars(:windfall) == 2 and trophies.stars(:blossom) == 0
}

test "there's no star for an unfinished game, a loss, a friend or a wild tree" {
  var trophies = Trophies()
  trophies.award(Bout { throws: win[..2] })
  trophies.award(Bout { throws: [Throw { shoe: 2, fork: 4 }, Throw { shoe: 7, fork: 2 }] })
  trophies.award(Bout { rival: none, throws: win })
  trophies.award(Bout { site: :wild(Puzzle.windfall.deal), throws: win })
  expect trophies == Trophies()
}
