// How the page chooses a throw, for a rival or as a hint.
import json { Json }
import random
import ./game { Game, Throw }
import ./search { Search, deadline_for, is_sure_to_win, only_one_is_sure, stays_sure }
import ./shoes { Child }
import ./taste

pub data Foresight {
  // How many of its own throws ahead it looks for a sure win.
  attack: Size,
  // How many of the other child's throws ahead it looks for a sure loss.
  defense: Size,
  // How far chance may sway it, among throws that look alike.
  whim: Size,
}

pub table Rival | label: Str | foresight: Foresight {
  pip           | "Pip"      | Foresight { attack: 1, defense: 0, whim: 12 }
  mo            | "Mo"       | Foresight { attack: 2, defense: 1, whim: 4 }
  wren          | "Wren"     | Foresight { attack: 3, defense: 3, whim: 1 }
}

pub Rival is Json

pub fn Rival.stars(self) -> Int { Int(self) + 1 }
pub fn Rival.tougher(self) -> Rival? { Rival.all.get(Int(self) + 1) }

pub const hint_foresight = Foresight { attack: 4, defense: 3, whim: 0 }

// A sure win is counted in the thrower's own throws, of which this is the first.
pub type Prospect = wins_within(Size) | open | bleak

pub data Advice { throw: Throw, prospect: Prospect }

fn wins_at_once(game: Game, throw: Throw) -> Bool {
  require game.allows(throw)

  game.after(throw).outcome == :won(game.thrower())
}

// Whether a throw's cascade hands the game to the other child.
fn backfires(game: Game, throw: Throw) -> Bool {
  require game.allows(throw)
  claim result == is_lost_by(game.thrower(), game.after(throw))

  game.after(throw).outcome == :won(game.thrower().other())
}

spec fn is_lost_by(child: Child, game: Game) -> Bool {
  game.outcome is :won(winner) and winner != child
}

// Whether a throw makes sure of a win within this many of the thrower's throws. This one is the
// first, so the other child has one turn fewer. These two work out their own deadlines, so that
// they check `deadline_for`.
pub spec fn wins_within(game: Game, throw: Throw, throws: Int) -> Bool {
  is_sure_to_win(game.after(throw), game.thrower(), game.turns_taken + 2 * throws - 1)
}

// Whether a throw makes the other child sure of a win within this many of their throws.
pub spec fn loses_within(game: Game, throw: Throw, throws: Int) -> Bool {
  is_sure_to_win(game.after(throw), game.thrower().other(), game.turns_taken + 2 * throws)
}

spec fn promises_win_within(advice: Advice?, throws: Int) -> Bool {
  advice is some(given) and given.prospect is :wins_within(promised) and promised <= throws
}

spec fn finds_soonest_win(game: Game, advice: Advice?, sight: Int) -> Bool {
  every throws in 1..=sight {
    every throw: Throw {
      if game.allows(throw) and wins_within(game, throw, throws) {
        promises_win_within(advice, throws)
      }
    }
  }
}

spec fn holds_out_longest(game: Game, advice: Advice?, sight: Int) -> Bool {
  every throws in 0..=sight {
    if advice is some(given) and loses_within(game, given.throw, throws) {
      is_doomed_within(game, throws)
    }
  }
}

// Whether every throw makes the other child sure of a win that soon.
pub spec fn is_doomed_within(game: Game, throws: Int) -> Bool {
  every throw: Throw {
    if game.allows(throw) { loses_within(game, throw, throws) }
  }
}

// Returns none if there's no throw to make.
pub fn advise(game: Game, foresight: Foresight, seed: Int) -> Advice? {
  claim terminates
  claim (result is none) == (game.outcome != :playing)
  claim if result is none {
    every throw: Throw { not game.allows(throw) }
  }

  claim if result is some(advice) { game.allows(advice.throw) }

  // It never hands the game to the other child, unless every throw would.
  claim if result is some(advice) and is_lost_by(game.thrower(), game.after(advice.throw)) {
    every throw: Throw {
      if game.allows(throw) { is_lost_by(game.thrower(), game.after(throw)) }
    }
  }

  // It never passes up a throw that wins.
  claim if result is some(advice) and game.after(advice.throw).outcome != :won(game.thrower()) {
    every throw: Throw {
      if game.allows(throw) { game.after(throw).outcome != :won(game.thrower()) }
    }
  }

  // When it promises a win, there is one, and it's in sight.
  claim if result is some(advice) and advice.prospect is :wins_within(throws) {
    1 <= throws <= max(foresight.attack, 1) and wins_within(game, advice.throw, throws)
  }

  // It finds any sure win that's in sight, and takes the soonest.
  claim finds_soonest_win(game, result, foresight.attack)

  // It says "safe" only of a throw that escapes a loss for as far as it looks, and "bleak" only if
  // no throw does.
  claim if result is some(advice) and advice.prospect == :open {
    not loses_within(game, advice.throw, foresight.defense)
  }

  claim if result is some(advice) and advice.prospect == :bleak {
    is_doomed_within(game, foresight.defense)
  }

  // So if it looks ahead at all, "bleak" means that the other child is sure to win.
  claim if result is some(advice) and advice.prospect == :bleak and foresight.defense > 0 {
    is_sure_to_win(game, game.thrower().other(), game.turns_taken + 2 * foresight.defense)
  }

  // It never walks into a loss in sight that some throw would escape or put off.
  claim holds_out_longest(game, result, foresight.defense)

  ranked = rank(game, foresight.whim, seed)
  favorite = try ranked.first()
  if ranked.first_where(throw => wins_at_once(game, throw)) is some(throw) {
    return Advice { throw, prospect: :wins_within(1) }
  }

  safe = ranked.filter(throw => not backfires(game, throw))
  prove every throw in safe { not is_lost_by(game.thrower(), game.after(throw)) }

  // No throw wins at once, and the ones that were left out lose at once.
  prove every throw: Throw {
    if game.allows(throw) {
      game.after(throw) returns _
        and not wins_within(game, throw, 1)
        and (safe.has(throw) or game.after(throw).outcome == :won(game.thrower().other()))
    }
  }

  if safe.is_empty() { return Advice { throw: favorite, prospect: :bleak } }
  attack(game, safe, foresight.attack) else defend(game, safe, foresight.defense)
}

// The distances are written out here, so that a change to a Foresight can't shorten them unnoticed.
pub proof fn each_looks_far_enough(game: Game, seed: Int) {
  claim if advise(game, Rival.mo.foresight, seed) returns advice {
    finds_soonest_win(game, advice, 2) and holds_out_longest(game, advice, 1)
  }

  claim if advise(game, Rival.wren.foresight, seed) returns advice {
    finds_soonest_win(game, advice, 3) and holds_out_longest(game, advice, 3)
  }

  claim if advise(game, hint_foresight, seed) returns advice {
    finds_soonest_win(game, advice, 4) and holds_out_longest(game, advice, 3)
  }
}

// Every throw, with the ones that look best first.
fn rank(game: Game, whim: Size, seed: Int) -> List<Throw> {
  claim every throw in result { game.allows(throw) }
  claim every throw: Throw {
    if game.allows(throw) { result.has(throw) }
  }

  game.throws().sorted_by(throw => -fancy(game, throw, whim, seed))
}

// A throw's appeal, give or take a whim. The tenths only break ties.
fn fancy(game: Game, throw: Throw, whim: Size, seed: Int) -> Int {
  var rng = random.stream(seed, throw.shoe * game.tree.forks.size + throw.fork)
  10 * taste.appeal(game.after(throw), game.thrower()) + rng.below(10 * whim + 10)
}

// The first of these throws that's sure to win soonest, if any is within sight.
fn attack(game: Game, options: [Throw], sight: Size) -> Advice? {
  require every throw in options { game.allows(throw) }
  claim if result is some(advice) {
    options.has(advice.throw)
      and advice.prospect is :wins_within(throws)
      and 2 <= throws <= sight
      and wins_within(game, advice.throw, throws)
  }

  // A sure win needs no defense.
  claim every throws: Size {
    if result is some(advice) { not loses_within(game, advice.throw, throws) }
  }

  claim every throws in 2..=sight {
    every throw in options {
      if wins_within(game, throw, throws) { promises_win_within(result, throws) }
    }
  }

  var search = Search()
  for throws in 2..=sight {
    // No throw wins any sooner, so the first win to be found is the soonest.
    invariant every fewer in 2..throws {
      every throw in options { not wins_within(game, throw, fewer) }
    }

    deadline = deadline_for(game, game.thrower(), throws)
    for at, throw in options {
      invariant every tried in options[..at] { not wins_within(game, tried, throws) }

      if search.wins_by(game.after(throw), game.thrower(), deadline) {
        prove every others: Size { not loses_within(game, throw, others) } by {
          only_one_is_sure(
            game.after(throw),
            game.thrower(),
            deadline,
            game.turns_taken + 2 * others,
          )
        }

        return Advice { throw, prospect: :wins_within(throws) }
      }
    }
  }

  none
}

// The first of these throws that puts off a sure loss for longest.
fn defend(game: Game, options: [Throw], sight: Size) -> Advice {
  require options.size > 0
  require every throw in options { game.allows(throw) }
  claim options.has(result.throw) and result.prospect is :open | :bleak
  claim if result.prospect == :open { not loses_within(game, result.throw, sight) }
  claim if result.prospect == :bleak {
    every throw in options { loses_within(game, throw, sight) }
  }

  claim every throws in 0..=sight {
    if loses_within(game, result.throw, throws) {
      every throw in options { loses_within(game, throw, throws) }
    }
  }

  var search = Search()
  for throws in reverse 0..=sight {
    // Every throw loses if it's given any longer, so the first to last this long lasts longest.
    invariant every longer in throws + 1..=sight {
      every throw in options { loses_within(game, throw, longer) }
    }

    deadline = deadline_for(game, game.thrower().other(), throws)
    for at, throw in options {
      invariant every tried in options[..at] { loses_within(game, tried, throws) }

      if not search.wins_by(game.after(throw), game.thrower().other(), deadline) {
        prove every fewer in 0..=throws { not loses_within(game, throw, fewer) } by {
          stays_sure(
            game.after(throw),
            game.thrower().other(),
            game.turns_taken + 2 * fewer,
            deadline,
          )
        }

        return Advice { throw, prospect: if throws == sight { :open } else { :bleak } }
      }
    }
  }

  Advice { throw: options[0], prospect: :bleak }
}
