// Setting up a game from a seed: where the shoes are stuck, and how strong each branch is.
import json { Json }
import random
import ./game { Game }
import ./shoes { Child, Kind, Shoe }
import ./species { Species }
import ./tree { Fork, Tree }

// Each child starts with these odd shoes to throw, and with a pair or two stuck in the tree.
const odd_shoes: List<Kind> = [:flip_flop, :clog, :skate]
const pairs: List<Kind> = [:sneaker, :welly]

// A shoe that started lower than this would be too easy to get.
const lowest_start = 255

pub type PairCount = Int where 1 <= it <= 2

pub data Deal is Json { species: Species, pair_count: PairCount, seed: u32 }

pub fn Deal.game(self) -> Game {
  claim result.outcome == :playing and result.thrower() == :first

  var rng = random.new(@seed)
  var forks = @species.forks()
  if rng.below(2) == 1 {
    for edit fork in forks { fork.lane = -fork.lane }
  }

  shoes = stick_shoes(forks, @pair_count, edit rng)
  set_limits(edit forks, shoes, edit rng)
  Game.start(tree_of(forks), shoes) else panic("a deal should always start a game")
}

fn tree_of(forks: [Fork]) -> Tree {
  Tree.of(forks) else panic("a species' forks should be in order")
}

// Each of the stuck shoes gets a fork to itself, as long as there are enough.
fn stick_shoes(forks: [Fork], pair_count: PairCount, edit rng: random.Rng) -> List<Shoe> {
  var perches = List<Size>()
  for number, fork in forks {
    if fork.height >= lowest_start { perches.push(number) }
  }

  rng.shuffle(edit perches)
  var shoes = List<Shoe>(), stuck = 0
  for owner in Child.all {
    for kind in odd_shoes { shoes.push(Shoe { owner, kind }) }
    for kind in pairs[..pair_count] {
      for _ in 0..2 {
        shoes.push(Shoe { owner, kind, fork: perches[stuck % perches.size] })
        stuck += 1
      }
    }
  }

  shoes
}

// A branch holds what's on it at the start and up to two more, and is stronger than its twigs.
fn set_limits(edit forks: List<Fork>, shoes: [Shoe], edit rng: random.Rng) {
  var least = tree_of(forks).loads(shoes).map(load => max(load, 2))
  for branch in reverse 0..forks.size {
    limit = least[branch] + rng.below(3)
    forks[branch].limit = limit
    if forks[branch].parent is some(parent) { least[parent] = max(least[parent], limit) + 1 }
  }
}
