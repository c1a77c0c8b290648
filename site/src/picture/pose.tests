import ../rules/samples { a, b, c, mine, sapling, theirs }

test "weight makes a branch sag with all that grows from it, and no other" {
  bare = at_rest(sapling(), []).forks
  laden = at_rest(sapling(), [mine(:skate, a)]).forks
  expect laden[a] == bare[a].moved(0.0, 7.0) and laden[c] == bare[c].moved(0.0, 7.0)
  expect laden[b] == bare[b]
}

test "shoes that share a fork hang side by side under it" {
  pose = at_rest(sapling(), [mine(:clog, b), theirs(:clog, b)])
  expect pose.spots.map(spot => spot.at)
    == [pose.forks[b].moved(-21.0, 52.0), pose.forks[b].moved(21.0, 52.0)]
}

test "shoes on the ground are on their owner's side" {
  spots = at_rest(sapling(), [mine(:clog), theirs(:clog)]).spots
  expect spots.map(spot => spot.at.x) == [200.0, 600.0]
}

// How far across the picture each shoe lies. No game has more than fourteen.
type Across = Int where 0 <= it <= 800
type Heap = List<Across> where it.size <= 14

fn spread(heap: [Across]) -> List<Spot> {
  spots = heap.map(x => Spot { at: Point { x: F64(x), y: geometry.ground } })
  Pose { shoes: [], forks: [], spots }.spread_out(List.filled_by(heap.size, i => i)).spots
}

test "a heap spreads both ways, and a shoe that has room stays put" {
  expect spread([400, 100, 400, 400]).map(spot => spot.at.x) == [336.0, 100.0, 400.0, 464.0]
}

test "shoes that are spread out are apart, and in the picture" (drawn: Heap, x: Across) {
  for spots in [spread(drawn), spread([x; 14])] {
    var edge = 0.0
    for spot in spots.sorted_by(it => it.at.x) {
      expect spot.scale > 0.89 and spot.at.x - 32.0 * spot.scale >= edge - 0.001
      edge = spot.at.x + 32.0 * spot.scale
    }

    expect edge <= geometry.width + 0.001
  }
}
