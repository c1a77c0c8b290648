import random
import ./bout { Bout }
import ./model
import ./samples {
  bout_of, bout_with_missed_turn, bumper_bout, loss_to_wren, skates_until_dusk, throw_of,
}
import ./shoes { Child }

fn marks_of(bout: Bout) -> List<Mark> {
  bout.replay().0.map(turn => judge(turn.game, turn.throw).mark)
}

test "a game with a slip by each child has a better throw at just those two" {
  expect marks_of(bumper_bout())
    == [:missed_win(3, false), :safe, :safe, :walked_into_loss, :sure_win(2), :no_way_out, :wins]
  turns = bumper_bout().replay().0
  (first, fourth) = (throw_of(turns[0].game, :skate, 'G'), throw_of(turns[3].game, :clog, 'C'))
  expect turns.map(turn => judge(turn.game, turn.throw).better)
    == [some(first), none, none, some(fourth), none, none, none]
}

test "one throw can miss a win and walk into a loss" {
  expect marks_of(loss_to_wren()) == [:missed_win(2, true), :sure_win(2), :no_way_out, :wins]
}

test "a slower win is no slip, and is counted by its own throws" {
  expect marks_of(bout_of(:windfall, [(:skate, 'G')])) == [:sure_win(3)]
  expect marks_of(bout_of(:windfall, [(:skate, 'F')])) == [:sure_win(2)]
}

test "dusk cuts a mark's sight short" {
  expect marks_of(skates_until_dusk(:windfall, 'D'))
    == List.filled(17, Mark.missed_win(2, true)) + [:missed_win(2, false), :safe, :draws]
}

test "a missed turn counts as a throw" {
  expect marks_of(bout_with_missed_turn())[5..] == [:sure_win(2), :wins]
}

// A plain judge, written from the list in README.md, which shares no search with the real one.
fn can_force(game: Game, child: Child, deadline: Int) -> Bool {
  if game.outcome != :playing or game.turns_taken >= deadline { return game.outcome == :won(child) }
  if game.thrower() == child {
    game.throws().any(throw => can_force(game.after(throw), child, deadline))
  } else {
    game.throws().all(throw => can_force(game.after(throw), child, deadline))
  }
}

fn plain_win(game: Game, throw: Throw) -> Size? {
  List<Size>
    .filled_by(4, count => count + 1)
    .first_where(
      count => can_force(game.after(throw), game.thrower(), game.turns_taken + 2 * count - 1)
    )
}

fn plain_loss(game: Game, throw: Throw) -> Bool {
  can_force(game.after(throw), game.thrower().other(), game.turns_taken + 6)
}

fn plain_mark(game: Game, throw: Throw) -> Mark {
  if game.after(throw).outcome == :won(game.thrower()) { return :wins }
  if plain_win(game, throw) is some(count) { return :sure_win(count) }
  if game.throws().filter_map(other => plain_win(game, other)).min() is some(count) {
    return :missed_win(count, plain_loss(game, throw))
  }

  if game.throws().all(other => plain_loss(game, other)) { return :no_way_out }
  if plain_loss(game, throw) { return :walked_into_loss }
  if game.after(throw).outcome == :playing { :safe } else { :draws }
}

test "random games on tangles get a plain judge's marks, and no better throw is a slip" {
  set_time_limit(120s)
  var rng = random.new(1), seen = Set<Mark>()
  for _ in 0..15_000 {
    tree = model.tangle(edit rng)
    var game = Game.start(tree, model.scattered_shoes(tree, edit rng)) else continue

    // With no pair to win by, every throw is safe.
    if not game.shoes.any(shoe => game.shoes.count(other => other.matches(shoe)) > 1) { continue }
    for _ in 0..4 {
      throw = rng.choice(game.throws()) else break
      judgment = judge(game, throw)
      expect judgment.mark == plain_mark(game, throw)
      if judgment.better is some(better) { expect not plain_mark(game, better).is_slip() }
      seen.add(judgment.mark)
      game = game.after(throw)
    }
  }

  expect [
    Mark.wins,
    :sure_win(2),
    :sure_win(4),
    :missed_win(1, true),
    :missed_win(4, false),
    :no_way_out,
    :walked_into_loss,
    :draws,
    :safe,
  ].filter(mark => not seen.has(mark)) == []
}
