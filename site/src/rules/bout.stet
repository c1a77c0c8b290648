// One sitting at a tree. It's only the deal and the throws, from which all else is worked out.
import json { Json }
import ./deal { Deal }
import ./game { Game, Throw }
import ./orchard { Puzzle }
import ./rivals { Rival }
import ./shoes { Child }

pub type Site = puzzle(Puzzle) | wild(Deal)
pub Site is Json

pub fn Site.deal(self) -> Deal {
  match self {
    :puzzle(puzzle) => puzzle.deal
    :wild(deal) => deal
  }
}

pub data Bout is Json {
  site: Site = :puzzle(:windfall),
  // Who throws for the second child, or none if a friend does.
  rival: Rival? = :pip,
  throws: List<Throw> = [],
}

pub fn Bout.is_person(self, child: Child) -> Bool { child == :first or @rival is none }

// A throw, and the game as it was just before.
pub data Turn { game: Game, throw: Throw }

// The turns so far, and the game that they lead to. It stops at any throw that isn't allowed.
pub fn Bout.replay(self) -> (List<Turn>, Game) {
  var turns = List<Turn>(), game = @site.deal().game()
  for throw in @throws {
    if not game.allows(throw) { break }
    turns.push(Turn { game, throw })
    game = game.after(throw)
  }

  (turns, game)
}

// The bout with one more throw. A saved one that was damaged loses the throws that didn't replay.
pub fn Bout.followed_by(self, throw: Throw) -> Bout {
  Bout { ..self, throws: @replay().0.map(turn => turn.throw) + [throw] }
}

// The bout as it was before a person's latest throw, and so before any reply to that.
pub fn Bout.taken_back(self) -> Bout {
  turns = @replay().0
  kept = turns.find_last_where(turn => @is_person(turn.game.thrower())) else 0
  Bout { ..self, throws: turns[..kept].map(turn => turn.throw) }
}
