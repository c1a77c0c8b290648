// How the page chooses a throw, for a rival or as a hint.
import json { Json }
import random
import ./game { Game, Throw }
import ./search { Search, is_sure_to_win }
import ./shoes { Child }
import ./taste

pub data Foresight {
  // How many of its own throws ahead it looks for a sure win.
  attack: Size,
  // How many of the other child's throws ahead it looks for a sure loss.
  defense: Size,
  // How far chance may sway it, among throws that look alike.
  whim: Size,
}

pub table Rival | label: Str | foresight: Foresight {
  pip           | "Pip"      | Foresight { attack: 1, defense: 0, whim: 12 }
  mo            | "Mo"       | Foresight { attack: 2, defense: 1, whim: 4 }
  wren          | "Wren"     | Foresight { attack: 3, defense: 3, whim: 1 }
}

pub Rival is Json

pub fn Rival.stars(self) -> Int { Int(self) + 1 }
pub fn Rival.tougher(self) -> Rival? { Rival.all.get(Int(self) + 1) }

pub const hint_foresight = Foresight { attack: 4, defense: 3, whim: 0 }

// A sure win is counted in rounds, of which this throw begins the first.
pub type Prospect = wins_within(Size) | open | bleak

pub data Advice { throw: Throw, prospect: Prospect }

fn wins_at_once(game: Game, throw: Throw) -> Bool {
  require game.allows(throw)

  game.after(throw).outcome == :won(game.thrower())
}

// Whether a throw's cascade hands the game to the other child.
fn backfires(game: Game, throw: Throw) -> Bool {
  require game.allows(throw)
  claim result == is_lost_by(game.thrower(), game.after(throw))

  game.after(throw).outcome == :won(game.thrower().other())
}

spec fn is_lost_by(child: Child, game: Game) -> Bool {
  game.outcome is :won(winner) and winner != child
}

// Returns none if there's no throw to make.
pub fn advise(game: Game, foresight: Foresight, seed: Int) -> Advice? {
  claim if result is none {
    every throw: Throw { not game.allows(throw) }
  }

  claim if result is some(advice) { game.allows(advice.throw) }

  // It never hands the game to the other child, unless every throw would.
  claim if result is some(advice) and is_lost_by(game.thrower(), game.after(advice.throw)) {
    every throw: Throw {
      if game.allows(throw) { is_lost_by(game.thrower(), game.after(throw)) }
    }
  }

  // It never passes up a throw that wins.
  claim if result is some(advice) and game.after(advice.throw).outcome != :won(game.thrower()) {
    every throw: Throw {
      if game.allows(throw) { game.after(throw).outcome != :won(game.thrower()) }
    }
  }

  // When it promises a win, there is one.
  claim if result is some(advice) and advice.prospect is :wins_within(rounds) {
    is_sure_to_win(game.after(advice.throw), game.thrower(), game.turns_taken + 2 * rounds - 1)
  }

  ranked = rank(game, foresight.whim, seed)
  favorite = try ranked.first()
  if ranked.first_where(throw => wins_at_once(game, throw)) is some(throw) {
    return Advice { throw, prospect: :wins_within(1) }
  }

  safe = ranked.filter(throw => not backfires(game, throw))
  prove every throw in safe { not is_lost_by(game.thrower(), game.after(throw)) }
  if safe.is_empty() { return Advice { throw: favorite, prospect: :bleak } }
  attack(game, safe, foresight.attack) else defend(game, safe, foresight.defense)
}

// Every throw, with the ones that look best first.
fn rank(game: Game, whim: Size, seed: Int) -> List<Throw> {
  claim every throw in result { game.allows(throw) }
  claim every throw: Throw {
    if game.allows(throw) { result.has(throw) }
  }

  game.throws().sorted_by(throw => -fancy(game, throw, whim, seed))
}

// A throw's appeal, give or take a whim. The tenths only break ties.
fn fancy(game: Game, throw: Throw, whim: Size, seed: Int) -> Int {
  var rng = random.stream(seed, throw.shoe * game.tree.forks.size + throw.fork)
  10 * taste.appeal(game.after(throw), game.thrower()) + rng.below(10 * whim + 10)
}

// The first of these throws that's sure to win soonest, if any is within sight.
fn attack(game: Game, throws: [Throw], sight: Size) -> Advice? {
  require every throw in throws { game.allows(throw) }
  claim if result is some(advice) {
    throws.has(advice.throw)
      and advice.prospect is :wins_within(rounds)
      and is_sure_to_win(
        game.after(advice.throw),
        game.thrower(),
        game.turns_taken + 2 * rounds - 1,
      )
  }

  var search = Search()
  for rounds in 2..=sight {
    for throw in throws {
      if search.wins_by(game.after(throw), game.thrower(), game.turns_taken + 2 * rounds - 1) {
        return Advice { throw, prospect: :wins_within(rounds) }
      }
    }
  }

  none
}

// The first of these throws that puts off a sure loss for longest.
fn defend(game: Game, throws: [Throw], sight: Size) -> Advice {
  require throws.size > 0
  require every throw in throws { game.allows(throw) }
  claim throws.has(result.throw) and result.prospect is :open | :bleak

  var search = Search()
  for rounds in reverse 0..=sight {
    for throw in throws {
      if not search.wins_by(
        game.after(throw),
        game.thrower().other(),
        game.turns_taken + 2 * rounds,
      ) {
        return Advice { throw, prospect: if rounds == sight { :open } else { :bleak } }
      }
    }
  }

  Advice { throw: throws[0], prospect: :bleak }
}
