import ../rules/samples { a, b, c, mine, sapling, theirs }

test "weight makes a branch sag with all that grows from it, and no other" {
  bare = at_rest(sapling(), []).forks
  laden = at_rest(sapling(), [mine(:skate, a)]).forks
  expect laden[a] == bare[a].moved(0.0, 7.0) and laden[c] == bare[c].moved(0.0, 7.0)
  expect laden[b] == bare[b]
}

test "shoes that share a fork hang side by side under it" {
  pose = at_rest(sapling(), [mine(:clog, b), theirs(:clog, b)])
  expect pose.spots.map(spot => spot.at)
    == [pose.forks[b].moved(-21.0, 52.0), pose.forks[b].moved(21.0, 52.0)]
}

test "shoes on the ground are on their owner's side" {
  spots = at_rest(sapling(), [mine(:clog), theirs(:clog)]).spots
  expect spots.map(spot => spot.at.x) == [200.0, 600.0]
}
