import ./tree { Fork }
import ./samples { a, b, c, d, e, f, game_of, mine, played, sapling, theirs }

test "a child throws their own shoes from the ground, at forks within reach" {
  game = game_of([mine(:clog), mine(:sneaker, e), theirs(:skate)])
  expect game.throws() == [a, b, c, d, e].map(fork => Throw { shoe: 0, fork })
  expect not game.allows(Throw { shoe: 0, fork: f })
  expect not game.allows(Throw { shoe: 9, fork: a })
}

fn one_fork_at(height: Size) -> Tree {
  Tree.of([Fork { lane: 0, height, parent: none, limit: 9 }]) else panic("one fork is upright")
}

test "a fork at the very top of a child's reach will do, and a game needs one that will" {
  expect Game.start(one_fork_at(480), [mine(:clog)])?.throws() == [Throw { shoe: 0, fork: 0 }]
  expect Game.start(one_fork_at(481), [mine(:clog)]) is none
}

test "a shoe lands where it's thrown, and the turn passes" {
  next = game_of([mine(:clog), theirs(:skate)]).after(Throw { shoe: 0, fork: e })
  expect next.shoes == [mine(:clog, e), theirs(:skate)]
  expect next.thrower() == :second and next.outcome == :playing
}

test "spilled shoes come back to their owners as ammunition" {
  game = game_of([mine(:skate), theirs(:welly, b)])
  next = game.after(Throw { shoe: 0, fork: b })
  expect next.shoes == [mine(:skate), theirs(:welly)]
  expect next.can_throw(1)
}

test "a pair wins, even if its shoes came down at different times" {
  game = game_of([mine(:skate), mine(:sneaker), mine(:sneaker, c), theirs(:clog)])
  won = game.after(Throw { shoe: 0, fork: c })
  expect won.outcome == :won(:first)
  expect won.winning_shoes() == [1, 2] and game.winning_shoes().is_empty()
  expect won.throws().is_empty()
}

test "the pair that lands first wins, though the other follows in the same cascade" {
  // D drops the sneaker from E onto C, and the two heavy shoes onto A. C then dips before A does.
  game = game_of([
    mine(:welly),
    mine(:flip_flop),
    mine(:flip_flop, c),
    theirs(:sneaker, e),
    theirs(:welly),
    theirs(:welly, d),
  ])
  throw = Throw { shoe: 0, fork: d }
  expect game.spills(throw).map(step => step.branch) == [d, c, a]
  expect has_pair(game.after(throw).shoes, :second)
  expect game.after(throw).outcome == :won(:first)
}

test "the order of two limbs decides a game" {
  // Red puts a flip-flop and a skate on A, and Blue a clog on B.
  game = played(:windfall, [(0, a), (6, b), (2, a)])

  // Blue's skate on E then overloads both limbs. Had A gone first, Blue's pair would have won. But
  // B is higher, and drops a red sneaker, so A completes both pairs.
  throw = Throw { shoe: 7, fork: e }
  expect game.spills(throw).map(step => step.branch) == [e, b, a]
  expect game.after(throw).outcome == :won(:first)
}

test "if one spill brings down both pairs, the thrower loses" {
  game =
    game_of([mine(:skate), mine(:sneaker), mine(:sneaker, b), theirs(:welly), theirs(:welly, b)])
  expect game.after(Throw { shoe: 0, fork: b }).outcome == :won(:second)
}

test "a child who has nothing to throw misses their turn" {
  game = game_of([mine(:clog), mine(:flip_flop), theirs(:skate, b)])
  next = game.after(Throw { shoe: 0, fork: a })
  expect next.thrower() == :first and next.turns_taken == 2
  expect next.after(Throw { shoe: 1, fork: a }).outcome == :out_of_shoes
}

test "the children are called in after ten rounds" {
  var game = game_of([mine(:skate), theirs(:skate)])
  for turn in 0..20 {
    expect game.outcome == :playing
    game = game.after(Throw { shoe: turn % 2, fork: c })
  }

  expect game.outcome == :called_in
}

test "a game doesn't start overloaded, already won, or with nothing to throw" {
  expect Game.start(sapling(), [mine(:clog), mine(:skate, c)]) is none
  expect Game.start(sapling(), [mine(:clog), theirs(:welly), theirs(:welly)]) is none
  expect Game.start(sapling(), [mine(:clog, a)]) is none
  expect Game.start(sapling(), [mine(:clog), mine(:skate, 6)]) is none
}
