// Taking turns, throwing, and winning.
import json { Json }
import ./cascade { Spill, cascade, is_at_or_under, is_at_rest, next_to_dip, only_fell, shoes_after }
import ./shoes { Child, Shoe, has_ammunition, has_pair }
import ./tree { Tree }

// The highest that a child can throw.
pub const reach = 480

// A shoe that falls straight back could be thrown for ever, so the children are called in at dusk.
pub const rounds = 10
pub const dusk: Int = 2 * rounds

pub data Throw is Json { shoe: Size, fork: Size }

pub type Outcome = playing | won(Child) | out_of_shoes | called_in

pub type Game {
  pub readonly tree: Frozen<Tree>,
  pub readonly shoes: List<Shoe>,
  // This includes the turns that were missed for want of a shoe.
  pub readonly turns_taken: Size,
  pub readonly outcome: Outcome,
}
  claim @tree.has_forks_for(@shoes)
  // Otherwise a child could have a turn, and nowhere to throw.
  claim has_fork_in_reach(@tree)
  // Between throws, no branch bears more than its limit.
  claim is_at_rest(@tree, @shoes)
  claim match @outcome {
    :won(child) => has_pair(@shoes, child)
    else => not has_pair(@shoes, :first) and not has_pair(@shoes, :second)
  }
  claim match @outcome {
    :playing => @turns_taken < dusk and has_ammunition(@shoes, whose_turn(@turns_taken))
    :out_of_shoes => not has_ammunition(@shoes, :first) and not has_ammunition(@shoes, :second)
    :called_in => @turns_taken >= dusk
    :won(_) => true
  }

fn whose_turn(turns_taken: Size) -> Child {
  if turns_taken % 2 == 0 { :first } else { :second }
}

fn has_fork_in_reach(tree: Tree) -> Bool { tree.forks.any(fork => fork.height <= reach) }

// Returns none if a branch would dip at once, a child has already won, or the first can't throw.
pub fn Game.start(tree: Tree, shoes: [Shoe]) -> Game? {
  claim (result is not none)
    == (tree.has_forks_for(shoes)
      and is_at_rest(tree, shoes)
      and not has_pair(shoes, :first)
      and not has_pair(shoes, :second)
      and has_ammunition(shoes, :first)
      and has_fork_in_reach(tree))

  claim if result is some(game) {
    game.tree.forks == tree.forks
      and game.shoes == shoes
      and game.outcome == :playing
      and game.turns_taken == 0
      and game.thrower() == :first
  }

  if not tree.has_forks_for(shoes) or next_to_dip(tree, shoes) is not none { return none }
  if has_pair(shoes, :first) or has_pair(shoes, :second) { return none }
  if not has_ammunition(shoes, :first) or not has_fork_in_reach(tree) { return none }
  Game { tree: Frozen.of(tree), shoes, turns_taken: 0, outcome: :playing }
}

pub fn Game.thrower(self) -> Child { whose_turn(@turns_taken) }

// How much of the afternoon has gone, from 0 to 1.
pub fn Game.lateness(self) -> F64 { min(F64(@turns_taken) / F64(dusk), 1.0) }

pub fn Game.can_throw(self, shoe: Size) -> Bool {
  @outcome == :playing
    and shoe < @shoes.size
    and @shoes[shoe].owner == @thrower()
    and @shoes[shoe].is_down()
}

pub fn Game.can_reach(self, fork: Size) -> Bool {
  fork < @tree.forks.size and @tree.forks[fork].height <= reach
}

// While the game is on, the thrower may throw any shoe of their own from the ground, at any fork
// within reach.
pub fn Game.allows(self, throw: Throw) -> Bool {
  claim result
    == (@outcome == :playing
      and @shoes.get(throw.shoe) is some(shoe)
      and shoe.owner == @thrower()
      and shoe.fork is none
      and @tree.forks.get(throw.fork) is some(fork)
      and fork.height <= reach)

  @can_throw(throw.shoe) and @can_reach(throw.fork)
}

// The winner's shoes that are on the ground with their mates.
pub fn Game.winning_shoes(self) -> List<Size> {
  var numbers = List<Size>()
  for number, shoe in @shoes {
    is_paired = shoe.is_down() and @shoes.count(other => other == shoe) > 1
    if is_paired and @outcome == :won(shoe.owner) { numbers.push(number) }
  }

  numbers
}

// Every throw that's allowed.
pub fn Game.throws(self) -> List<Throw> {
  claim every throw in result { @allows(throw) }
  claim every throw: Throw {
    if @allows(throw) { result.has(throw) }
  }

  // A game is never stuck, and nobody throws once it's over.
  claim result.is_empty() == (@outcome != :playing)

  var throws = List<Throw>()
  for shoe in 0..@shoes.size {
    if not @can_throw(shoe) { continue }
    for fork in 0..@tree.forks.size {
      if @can_reach(fork) { throws.push(Throw { shoe, fork }) }
    }
  }

  // A shoe on the ground and a fork in reach make a throw.
  prove every shoe in 0..@shoes.size {
    every fork in 0..@tree.forks.size {
      if @can_throw(shoe) and @can_reach(fork) { throws.has(Throw { shoe, fork }) }
    }
  }

  throws
}

// Where the shoes are as a throw lands, before anything dips.
pub fn Game.lodged(self, throw: Throw) -> List<Shoe> {
  require @allows(throw)
  claim result.size == @shoes.size
  claim every i, shoe in @shoes {
    result[i] == if i == throw.shoe { Shoe { ..shoe, fork: throw.fork } } else { shoe }
  }

  var shoes = copy @shoes
  shoes[throw.shoe].fork = throw.fork
  shoes
}

// The cascade that a throw would set off.
pub fn Game.spills(self, throw: Throw) -> List<Spill> {
  require @allows(throw)

  cascade(@tree, @lodged(throw))
}

pub fn Game.after(self, throw: Throw) -> Game {
  require @allows(throw)
  claim terminates
  claim never panics except ["deep recursion"]
  claim result.tree == @tree
  claim result.shoes == shoes_after(@lodged(throw), @spills(throw), @spills(throw).size)
  claim only_fell(@tree, @lodged(throw), result.shoes)
  claim if first_with_pair(@spills(throw), @thrower()) is some(child) {
    result.outcome == :won(child)
  }

  claim result.turns_taken
    == @turns_taken + if has_ammunition(result.shoes, @thrower().other()) { 1 } else { 2 }

  // The turn passes, unless the other child has nothing to throw.
  claim (result.thrower() != @thrower()) == has_ammunition(result.shoes, @thrower().other())

  // No throw lifts a shoe that's the other child's, or that was in the tree.
  claim every i, shoe in @shoes {
    if shoe.owner != @thrower() or shoe.fork is not none {
      is_at_or_under(@tree, result.shoes[i].fork, shoe.fork)
    }
  }

  lodged = @lodged(throw)
  spills = cascade(@tree, lodged)
  shoes = shoes_after(lodged, spills, spills.size)

  // A pair that has landed is still there when the cascade is over.
  prove every step in spills {
    every child: Child {
      if has_pair(step.shoes, child) { has_pair(shoes, child) }
    }
  }

  turns_taken = @turns_taken + if has_ammunition(shoes, @thrower().other()) { 1 } else { 2 }
  outcome: Outcome = if first_with_pair(spills, @thrower()) is some(child) {
    :won(child)
  } else if not has_ammunition(shoes, whose_turn(turns_taken)) {
    :out_of_shoes
  } else if turns_taken >= dusk {
    :called_in
  } else {
    :playing
  }

  Game { tree: @tree, shoes, turns_taken, outcome }
}

// Whose pair lands first in a cascade. If one spill brings down both, that goes against the
// thrower. Otherwise a child who was losing could nearly always force a tie, by bringing everything
// down.
pub fn first_with_pair(spills: [Spill], thrower: Child) -> Child? {
  claim (result == thrower) == any i, step in spills {
    has_pair(step.shoes, thrower)
      and every j in 0..=i { not has_pair(spills[j].shoes, thrower.other()) }
  }

  claim (result is none) == every step in spills {
    not has_pair(step.shoes, :first) and not has_pair(step.shoes, :second)
  }

  claim if result is some(child) {
    any step in spills { has_pair(step.shoes, child) }
  }

  for step in spills {
    if has_pair(step.shoes, thrower.other()) { return thrower.other() }
    if has_pair(step.shoes, thrower) { return thrower }
  }

  none
}
