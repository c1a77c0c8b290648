import ./rivals { Prospect }

test "each puzzle can be won in its par, and in no fewer throws" {
  set_time_limit(120s)
  puzzle = each(Puzzle.all)
  var search = Search()
  expect search.wins_by(puzzle.deal.game(), :first, 2 * puzzle.par - 1)
  expect not search.wins_by(puzzle.deal.game(), :first, 2 * puzzle.par - 2)
}

// The search counts turns, and a child can miss one. This counts just the first child's own throws.
fn can_win_with(game: Game, throws_left: Int) -> Bool {
  if game.outcome != :playing { return game.outcome == :won(:first) }
  if game.thrower() == :second {
    return game.throws().all(throw => can_win_with(game.after(throw), throws_left))
  }

  throws_left > 0 and game.throws().any(throw => can_win_with(game.after(throw), throws_left - 1))
}

test "missing a turn is no way to beat a puzzle's par" {
  set_time_limit(120s)
  puzzle = each(Puzzle.all)
  expect not can_win_with(puzzle.deal.game(), puzzle.par - 1)
  if puzzle.par == 2 { expect can_win_with(puzzle.deal.game(), 2) }
}

test "nobody can force a win on a wild tree in the first two rounds" {
  set_time_limit(120s)
  game = wild_deal(each(0, 1, 2, 3, 4, 77, u32.max_value())).game()
  var search = Search()
  expect not search.wins_by(game, each(:first, :second), 4)
}

fn first_hint(deal: Deal) -> Prospect? { advise(deal.game(), hint_foresight, 0)?.prospect }

test "the orchard passes over a wild tree whose first hint is bleak" {
  set_time_limit(120s)
  (number, species, seed) =
    each((u32(383_504), Species.oak, u32(383_506)), (u32(359_800), Species.apple, u32(359_803)))
  expect wild_deal_at(species, seed) is some(deal) and first_hint(deal) == :bleak
  expect wild_deal(number).species == species and first_hint(wild_deal(number)) != :bleak
}

test "wild trees come in every species, and numbers that are far apart give different ones" {
  set_time_limit(120s)
  games = List.filled_by(20, i => wild_deal(u32(49_999 * i)).game())
  expect Set.of(games.map(game => game.tree.forks)).size == 20
  expect Set.of(games.map(game => game.shoes)).size == 20
  expect List.filled_by(5, i => wild_deal(u32(i)).species) == Species.all
}

test "the puzzles follow one another, and then end" {
  expect Puzzle.windfall.next() == Puzzle.blossom
  expect Puzzle.grandfather.next() is none
}
