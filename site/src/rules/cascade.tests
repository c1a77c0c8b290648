import ./samples { a, b, c, d, e, f, mine, sapling, theirs }
import ./shoes { Kind }

fn branches(spills: [Spill]) -> List<Size> { spills.map(step => step.branch) }

fn resting_places(start: [Shoe]) -> List<Size?> {
  spills = cascade(sapling(), start)
  shoes_after(start, spills, spills.size).map(shoe => shoe.fork)
}

test "a branch holds exactly its limit, and dips at one more" {
  expect cascade(sapling(), [mine(:skate, b), theirs(:clog, b)]).is_empty()
  expect branches(cascade(sapling(), [mine(:skate, b), theirs(:welly, b)])) == [b]
}

test "a limb spills the shoes on all of its twigs, whoever owns them" {
  start = [mine(:flip_flop, f), theirs(:flip_flop, e), mine(:skate, d), theirs(:clog, b)]
  expect branches(cascade(sapling(), start)) == [d, a]
  expect cascade(sapling(), start)[0].shoes.map(shoe => shoe.fork) == [c, c, a, b]
  expect resting_places(start) == [none, none, none, b]
}

test "a twig dips before its limb, which may then not have to" {
  start = [mine(:welly, c), theirs(:sneaker, a)]
  expect sapling().loads(start)[a] == 5
  expect branches(cascade(sapling(), start)) == [c]
  expect resting_places(start) == [none, a]
}

test "of two overloaded limbs, the higher dips first, whichever is overloaded by more" {
  expect branches(cascade(sapling(), [mine(:skate, b), mine(:welly, b), theirs(:skate, c)]))
    == [c, b]
  expect branches(cascade(sapling(), [mine(:skate, b), mine(:skate, b), theirs(:welly, c)]))
    == [c, b]
}

test "a heavy shoe goes through every twig in its lane" {
  expect branches(cascade(sapling(), [mine(:skate, f)])) == [f, e, c]
  expect resting_places([mine(:welly, f)]) == [e]
}

type AnyFork = Size where it < 6

test "however the tree is loaded, it comes to rest" (lodged: List<(Kind, AnyFork)>) {
  start = lodged.map(((kind, fork)) => mine(kind, fork))
  spills = cascade(sapling(), start)
  for branch, load in sapling().loads(shoes_after(start, spills, spills.size)) {
    expect load <= sapling().forks[branch].limit
  }
}
