// Looking ahead, through every cascade and the ammunition that it returns.
import ./game { Game, Throw, dusk }
import ./shoes { Child }

// What it means to be sure of winning before the turn numbered `deadline`: on each of the child's
// turns some throw will do, and on each of the other's every throw will.
pub spec fn is_sure_to_win(game: Game, child: Child, deadline: Int) -> Bool {
  decreases max(deadline - game.turns_taken, 0)

  if game.outcome != :playing { return game.outcome == :won(child) }
  if game.turns_taken >= deadline { return false }
  if game.thrower() == child {
    any throw: Throw {
      game.allows(throw)
        and game.after(throw) returns _
        and is_sure_to_win(game.after(throw), child, deadline)
    }
  } else {
    every throw: Throw {
      if game.allows(throw) {
        game.after(throw) returns _ and is_sure_to_win(game.after(throw), child, deadline)
      }
    }
  }
}

// More time never takes a sure win away.
pub proof fn stays_sure(game: Game, child: Child, sooner: Int, later: Int) {
  require sooner <= later
  claim if is_sure_to_win(game, child, sooner) { is_sure_to_win(game, child, later) }
  decreases max(sooner - game.turns_taken, 0)

  if game.outcome == :playing and game.turns_taken < sooner {
    prove every throw: Throw {
      if game.allows(throw)
          and game.after(throw) returns next
          and is_sure_to_win(next, child, sooner) {
        is_sure_to_win(next, child, later)
      }
    } by {
      stays_sure(game.after(throw), child, sooner, later)
    }
  }
}

// The two children are never both sure to win.
pub proof fn only_one_is_sure(game: Game, child: Child, deadline: Int, others: Int) {
  claim not (is_sure_to_win(game, child, deadline) and is_sure_to_win(game, child.other(), others))
  decreases max(deadline - game.turns_taken, 0)

  if game.outcome == :playing and game.turns_taken < deadline {
    prove every throw: Throw {
      if game.allows(throw)
          and game.after(throw) returns next
          and is_sure_to_win(next, child, deadline) {
        not is_sure_to_win(next, child.other(), others)
      }
    } by {
      only_one_is_sure(game.after(throw), child, deadline, others)
    }
  }
}

// The deadline that gives a child this many more throws, where a missed turn counts as one. The
// children alternate, so that's two turns for each. But the thrower's first is this very turn, so
// their last comes one turn sooner than the other child's.
pub fn deadline_for(game: Game, child: Child, throws: Size) -> Int {
  game.turns_taken + 2 * throws - if child == game.thrower() { 1 } else { 0 }
}

// A throw that settles one line of play usually settles its neighbors too. So a search remembers
// the last such throw for each turn, and tries it first, which saves most of the work.
pub type Search { hunches: Map<Int, Throw> }

pub fn Search.new() -> Search { Search { hunches: Map() } }

pub fn Search.wins_by(edit self, game: Game, child: Child, deadline: Int) -> Bool {
  claim result == is_sure_to_win(game, child, deadline)
  claim terminates
  decreases max(dusk - game.turns_taken, 0)

  if game.outcome != :playing { return game.outcome == :won(child) }
  if game.turns_taken >= deadline { return false }

  // This is the answer that the thrower hopes for.
  hope = game.thrower() == child
  hunch = copy @hunches.get(game.turns_taken)
  if hunch is some(throw) and game.allows(throw) {
    if @wins_by(game.after(throw), child, deadline) == hope { return hope }
  }

  throws = game.throws()
  for at, throw in throws {
    invariant every tried in throws[..at] {
      game.after(tried) returns _ and is_sure_to_win(game.after(tried), child, deadline) != hope
    }

    if throw != hunch and @wins_by(game.after(throw), child, deadline) == hope {
      @hunches[game.turns_taken] = throw
      return hope
    }
  }

  not hope
}
