// One sitting at a tree. It's only the deal and the throws, from which all else is worked out.
import json { Json }
import ./deal { Deal }
import ./game { Game, Throw }
import ./orchard { Puzzle }
import ./rivals { Rival }
import ./shoes { Child }

pub type Site = puzzle(Puzzle) | wild(Deal)
pub Site is Json

pub fn Site.deal(self) -> Deal {
  match self {
    :puzzle(puzzle) => puzzle.deal
    :wild(deal) => deal
  }
}

pub data Bout is Json {
  site: Site = :puzzle(:windfall),
  // Who throws for the second child, or none if a friend does.
  rival: Rival? = :pip,
  throws: List<Throw> = [],
}

pub fn Bout.is_person(self, child: Child) -> Bool { child == :first or @rival is none }

// A throw, and the game as it was just before.
pub data Turn { game: Game, throw: Throw }

// Whether these turns make the bout's first few throws by the rules, from its deal to this game.
spec fn is_replay(bout: Bout, turns: [Turn], end: Game) -> Bool {
  turns.size <= bout.throws.size
    and game_at(turns, end, 0) == bout.site.deal().game()
    and every i, turn in turns {
      turn.throw == bout.throws[i]
        and turn.game.allows(turn.throw)
        and game_at(turns, end, i + 1) == turn.game.after(turn.throw)
    }
}

spec fn game_at(turns: [Turn], end: Game, count: Int) -> Game {
  if count < turns.size { turns[count].game } else { end }
}

// The turns so far, and the game that they lead to. It stops at any throw that isn't allowed.
pub fn Bout.replay(self) -> (List<Turn>, Game) {
  claim is_replay(self, result.0, result.1)
  claim if @throws.get(result.0.size) is some(next) { not result.1.allows(next) }

  var turns = List<Turn>(), game = @site.deal().game()
  for at, throw in @throws {
    invariant turns.size == at and is_replay(self, turns, game)

    if not game.allows(throw) { break }
    turns.push(Turn { game, throw })
    game = game.after(throw)
  }

  (turns, game)
}

// The bout with one more throw. A saved one that was damaged loses the throws that didn't replay.
pub fn Bout.followed_by(self, throw: Throw) -> Bout {
  claim result == Bout { ..self, throws: @throws[..@replay().0.size] + [throw] }

  Bout { ..self, throws: @replay().0.map(turn => turn.throw) + [throw] }
}

// The bout as it was before a person's latest throw, and so before any reply to that.
pub fn Bout.taken_back(self) -> Bout {
  claim result == Bout { ..self, throws: @throws[..result.throws.size] }

  // It takes back one of a person's throws, and no more than one.
  claim every i, turn in @replay().0 {
    if @is_person(turn.game.thrower()) { i <= result.throws.size }
  }

  claim if @replay().0.size > 0 {
    @replay().0.get(result.throws.size) is some(turn) and @is_person(turn.game.thrower())
  }

  turns = @replay().0
  kept = turns.find_last_where(turn => @is_person(turn.game.thrower())) else 0
  Bout { ..self, throws: turns[..kept].map(turn => turn.throw) }
}
