// Judging a throw that has been made, with a hint's sight and way of counting.
import ./game { Game, Throw }
import ./rivals { advise, hint_foresight, is_doomed_within, loses_within, wins_within }
import ./search { Search, deadline_for }

pub type Mark =
  | wins
  | sure_win(throws: Size)
  | missed_win(throws: Size, is_lost: Bool)
  | no_way_out
  | walked_into_loss
  | draws
  | safe

pub fn Mark.is_slip(self) -> Bool { self is :missed_win(_, _) | :walked_into_loss }

// At a slip, `better` is the throw that a hint would have given.
pub data Judgment { mark: Mark, better: Throw? = none }

// A hint sees a win within four throws, and a loss within three of the other child's. The claims
// write those out, so that a change to its Foresight can't change the marks unnoticed.
spec fn keeps_a_win(game: Game, throw: Throw) -> Bool {
  any throws in 1..=4 { wins_within(game, throw, throws) }
}

spec fn can_win_within(game: Game, throws: Int) -> Bool {
  any throw: Throw { game.allows(throw) and wins_within(game, throw, throws) }
}

spec fn has_win_in_sight(game: Game) -> Bool {
  any throws in 1..=4 { can_win_within(game, throws) }
}

// No two marks are true of the same throw.
spec fn is_true_of(mark: Mark, game: Game, throw: Throw) -> Bool {
  outcome = game.after(throw).outcome
  is_open = not has_win_in_sight(game) and not is_doomed_within(game, 3)
  match mark {
    :wins => outcome == :won(game.thrower())
    :sure_win(throws) => 2 <= throws <= 4
      and wins_within(game, throw, throws)
      and every fewer in 1..throws { not wins_within(game, throw, fewer) }
    :missed_win(throws, is_lost) => not keeps_a_win(game, throw)
      and is_lost == loses_within(game, throw, 3)
      and 1 <= throws <= 4
      and can_win_within(game, throws)
      and every fewer in 1..throws { not can_win_within(game, fewer) }
    :no_way_out => not has_win_in_sight(game) and is_doomed_within(game, 3)
    :walked_into_loss => is_open and loses_within(game, throw, 3)
    :draws => is_open and outcome is :out_of_shoes | :called_in
    :safe => is_open and not loses_within(game, throw, 3) and outcome == :playing
  }
}

// Whether a throw lets go of a sure win, or gives one away that another throw would have kept off.
spec fn is_mistake(game: Game, throw: Throw) -> Bool {
  if has_win_in_sight(game) {
    not keeps_a_win(game, throw)
  } else {
    loses_within(game, throw, 3) and not is_doomed_within(game, 3)
  }
}

pub fn judge(game: Game, throw: Throw) -> Judgment {
  require game.allows(throw)
  claim is_true_of(result.mark, game, throw)

  // Nobody is blamed for a throw that was as good as any, or shown another mistake as the remedy.
  claim result.mark.is_slip() == is_mistake(game, throw)
  claim (result.better is not none) == result.mark.is_slip()
  claim if result.better is some(better) {
    game.allows(better)
      and not is_mistake(game, better)
      and advise(game, hint_foresight, 0)?.throw == better
  }

  if soonest_win(game, throw) is some(throws) {
    return Judgment { mark: if throws == 1 { :wins } else { :sure_win(throws) } }
  }

  hint = advise(game, hint_foresight, 0) else panic("a game that allows a throw has a hint")
  (after, other) = (game.after(throw), game.thrower().other())
  var search = Search()
  is_lost = search.wins_by(after, other, deadline_for(game, other, hint_foresight.defense))
  match hint.prospect {
    :wins_within(throws) => Judgment { mark: :missed_win(throws, is_lost), better: hint.throw }
    :bleak => Judgment { mark: :no_way_out }
    :open if is_lost => Judgment { mark: :walked_into_loss, better: hint.throw }
    :open => Judgment { mark: if after.outcome == :playing { :safe } else { :draws } }
  }
}

// The fewest throws in which this one makes sure of a win, if that's in sight.
fn soonest_win(game: Game, throw: Throw) -> Size? {
  require game.allows(throw)
  claim (result is not none) == keeps_a_win(game, throw)
  claim if result is some(throws) {
    1 <= throws <= 4
      and wins_within(game, throw, throws)
      and every fewer in 1..throws { not wins_within(game, throw, fewer) }
  }

  var search = Search()
  for throws in 1..=hint_foresight.attack {
    invariant every fewer in 1..throws { not wins_within(game, throw, fewer) }

    if search.wins_by(
      game.after(throw),
      game.thrower(),
      deadline_for(game, game.thrower(), throws),
    ) {
      return throws
    }
  }

  none
}
