const sneaker = Shoe { owner: :first, kind: :sneaker }

test "two matching shoes on the ground are a pair for their owner alone" {
  shoes = [sneaker, Shoe { owner: :first, kind: :skate }, sneaker]
  expect has_pair(shoes, :first)
  expect not has_pair(shoes, :second)
}

test "one shoe, an odd shoe of the same weight, or a rival's shoe makes no pair" {
  expect not has_pair([sneaker], :first)
  expect not has_pair([sneaker, Shoe { ..sneaker, kind: :clog }], :first)
  expect not has_pair([sneaker, Shoe { ..sneaker, owner: :second }], :first)
}

test "a shoe in the tree is neither half a pair nor ammunition" {
  stuck = Shoe { ..sneaker, fork: 2 }
  expect not has_pair([sneaker, stuck], :first)
  expect not has_pair([stuck, stuck], :first)
  expect not has_ammunition([stuck], :first)
  expect has_ammunition([stuck, sneaker], :first)
  expect not has_ammunition([stuck, sneaker], :second)
}
