import ./samples { a, b, c, d, e, f, mine, sapling, theirs }

test "a shoe's weight bears on every branch down to the trunk, and on no other" {
  shoes = [mine(:sneaker, f), theirs(:welly, e), mine(:flip_flop, a), theirs(:skate)]
  expect sapling().loads(shoes) == [1, 0, 0, 5, 3, 2]
  expect sapling().loads([]) == [0, 0, 0, 0, 0, 0]
}

test "a spilled shoe lands on the next fork down its lane, or on the ground" {
  expect sapling().landing(f, f) == e
  expect sapling().landing(d, d) == a
  expect sapling().landing(c, c) is none
  expect sapling().landing(b, b) is none
}

test "a fork that's dipping too catches nothing" { expect sapling().landing(d, f) == c }

test "a tree can't grow from itself, or have its forks out of order" {
  low = Fork { lane: 0, height: 100, parent: none, limit: 1 }
  expect Tree.of([low, Fork { ..low, height: 200, parent: 0 }]) is not none
  expect Tree.of([low, Fork { ..low, height: 200, parent: 1 }]) is none
  expect Tree.of([low, low]) is none
}
