import ./deal { Deal }
import ./samples { a, b, game_of, mine, theirs }

// This tries everything in order, and remembers nothing.
fn plainly_wins_by(game: Game, child: Child, deadline: Int) -> Bool {
  if game.outcome != :playing or game.turns_taken >= deadline { return game.outcome == :won(child) }
  wins = game.throws().count(throw => plainly_wins_by(game.after(throw), child, deadline))
  if game.thrower() == child { wins > 0 } else { wins == game.throws().size }
}

test "the search counts on ammunition that a cascade returns" {
  // The flip-flop is too light to bring down B, but it can fetch the skate from A.
  stuck = [mine(:flip_flop), mine(:sneaker, b), mine(:sneaker, b)]
  game = game_of(stuck + [mine(:skate, a)])
  var search = Search()
  expect not search.wins_by(game_of(stuck), :first, 20)
  expect not search.wins_by(game, :first, 2)
  expect search.wins_by(game, :first, 3)
  expect not search.wins_by(game, :second, 20)
}

test "a deadline falls just after a child's last throw, whoever is to throw" {
  start = game_of([mine(:clog), mine(:flip_flop), theirs(:clog)])
  expect [1, 2].map(throws => deadline_for(start, :first, throws)) == [1, 3]
  expect [0, 1, 2].map(throws => deadline_for(start, :second, throws)) == [0, 2, 4]
  next = start.after(Throw { shoe: 0, fork: b })
  expect deadline_for(next, :second, 2) == 4 and deadline_for(next, :first, 2) == 5
}

test "the search agrees with a plain one" {
  game = Deal { species: :apple, pair_count: 1, seed: u32(each(0..12)) }.game()
  var search = Search()
  for child in Child.all {
    for deadline in 0..=3 {
      expect search.wins_by(game, child, deadline) == plainly_wins_by(game, child, deadline)
    }
  }
}
