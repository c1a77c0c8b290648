import ./rules/samples { a, b, c, d, e, game_of, mine, theirs }

const friends = Voice { rival: none }
const against_mo = Voice { rival: :mo }

test "a story says when a child misses a turn" {
  game = game_of([mine(:clog), mine(:flip_flop), theirs(:skate, b)])
  expect against_mo.story(game, Throw { shoe: 0, fork: a })
    == "Your clog lands on A. Nothing dips. Mo misses a turn, with nothing to throw."
}

test "a story counts a shoe that's thrown and falls, but not one that stayed on the ground" {
  game = game_of([mine(:sneaker), mine(:sneaker, c), mine(:skate), theirs(:clog)])
  expect against_mo.story(game, Throw { shoe: 0, fork: c })
    == "Your sneaker lands on C. Branch C dips. You get back both sneakers."
}

test "the last shoe up the tree is a draw, with a warning" {
  (game, throw) = (game_of([mine(:clog), theirs(:skate, b)]), Throw { shoe: 0, fork: a })
  expect friends.stakes(game, throw) == "This throw ends the game in a draw."
  expect friends.headline(game.after(throw)) == "Nothing left to throw"
  expect friends.verdict(game, throw) == "Every shoe is up the tree, so it’s a draw."
}

test "when both pairs come down, the verdict says what decided it" {
  together =
    game_of([mine(:skate), mine(:sneaker), mine(:sneaker, b), theirs(:welly), theirs(:welly, b)])
  expect against_mo.verdict(together, Throw { shoe: 0, fork: b })
    == "Both pairs landed together, and that goes against the thrower."

  ours = [mine(:welly), mine(:flip_flop), mine(:flip_flop, c)]
  in_turn = game_of(ours + [theirs(:sneaker, e), theirs(:welly), theirs(:welly, d)])
  expect against_mo.verdict(in_turn, Throw { shoe: 0, fork: d })
    == "Your pair landed just before the other."
}
