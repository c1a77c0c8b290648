test "each child starts with three odd shoes to throw, and their pairs in the tree" (deal: Deal) {
  game = deal.game()
  for child in Child.all {
    own = game.shoes.filter(shoe => shoe.owner == child)
    expect own.filter(shoe => shoe.is_down()).map(shoe => shoe.kind) == [:flip_flop, :clog, :skate]
    stuck: List<Kind> = [:sneaker, :sneaker, :welly, :welly]
    expect own.filter(shoe => not shoe.is_down()).map(shoe => shoe.kind)
      == stuck[..2 * deal.pair_count]
  }
}

test "a branch is stronger than any that grows from it" (deal: Deal) {
  forks = deal.game().tree.forks
  for fork in forks {
    if fork.parent is some(parent) { expect forks[parent].limit > fork.limit }
  }
}

test "the stuck shoes start above the lowest limbs, and share a fork only if they have to" (
  deal: Deal,
) {
  game = deal.game()
  perches = game.shoes.filter_map(shoe => shoe.fork)
  expect perches.all(fork => game.tree.forks[fork].height >= 255)
  expect Set.of(perches).size
    == min(perches.size, game.tree.forks.count(fork => fork.height >= 255))
}

test "the forks that are out of reach are the top few of each species" {
  (species, first_too_high) = each(
    (Species.apple, 'H'),
    (Species.cherry, 'J'),
    (Species.hawthorn, 'J'),
    (Species.maple, 'K'),
    (Species.oak, 'L'),
  )
  game = Deal { species, pair_count: 1, seed: 0 }.game()
  for number in 0..game.tree.forks.size {
    expect game.can_reach(number) == (number < Int(first_too_high) - Int('A'))
  }
}

test "every limb can be reached, and some fork can't" {
  game = Deal { species: each(Species.all), pair_count: 1, seed: 0 }.game()
  for number, fork in game.tree.forks {
    if fork.parent is none { expect game.can_reach(number) }
  }

  expect not game.can_reach(game.tree.forks.size - 1)
}
