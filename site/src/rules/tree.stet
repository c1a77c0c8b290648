// A tree's shape, and the load on its branches.
import ./shoes { Shoe }

// A fork is the place at the end of a branch where shoes catch, so the two share a number.
pub data Fork {
  // Shoes fall straight down their lane. The trunk is in lane 0.
  lane: Int,
  height: Size,
  // The fork that this branch grows from, or none if it grows from the trunk.
  parent: Size?,
  // The most weight that the branch holds without dipping.
  limit: Size,
}

pub type Tree { pub readonly forks: List<Fork> }
  claim is_upright(@forks)

// Forks are numbered from the lowest to the highest, and branches grow upward.
fn is_upright(forks: [Fork]) -> Bool {
  every number, fork in forks {
    (fork.parent else -1) < number
      and (every lower in 0..number { forks[lower].height < fork.height })
  }
}

pub fn Tree.of(forks: [Fork]) -> Tree? {
  if is_upright(forks) { Tree { forks } } else { none }
}

// Whether the way from a fork down to the trunk goes through this branch.
pub fn Tree.carries(self, branch: Size, fork: Size?) -> Bool {
  claim terminates
  claim never panics except ["deep recursion"]
  claim if result { fork is some(number) and branch <= number < @forks.size }
  decreases if fork is some(number) { number + 1 } else { 0 }

  number = fork else return false
  here = @forks.get(number) else return false
  number == branch or @carries(branch, here.parent)
}

// The weight of all the shoes beyond a branch.
pub spec fn weight_beyond(tree: Tree, shoes: [Shoe], branch: Size) -> Int {
  shoes.sum(shoe => weight_on(tree, branch, shoe))
}

pub spec fn weight_on(tree: Tree, branch: Size, shoe: Shoe) -> Int {
  if tree.carries(branch, shoe.fork) { Int(shoe.kind.weight) } else { 0 }
}

// The load on every branch, found by passing each shoe's weight down to the trunk.
pub fn Tree.loads(self, shoes: [Shoe]) -> List<Int> {
  require @has_forks_for(shoes)
  claim result.size == @forks.size
  claim every branch in 0..@forks.size { result[branch] == weight_beyond(self, shoes, branch) }

  var loads = List.filled(@forks.size, 0)
  for at, shoe in shoes {
    // The loads are right for the shoes that have been counted so far.
    invariant every b in 0..@forks.size { loads[b] == weight_beyond(self, shoes[..at], b) }

    spec before = loads
    var next = shoe.fork
    while next is some(branch) {
      decreases (next else -1) + 1
      invariant every b in 0..@forks.size {
        loads[b] + weight_on(self, b, Shoe { ..shoe, fork: next })
          == before[b] + weight_on(self, b, shoe)
      }

      loads[branch] += shoe.kind.weight
      next = @forks[branch].parent
    }
  }

  loads
}

pub fn Tree.has_forks_for(self, shoes: [Shoe]) -> Bool {
  shoes.all(shoe => (shoe.fork else -1) < @forks.size)
}

// Where a shoe lands when a branch spills it from this fork. That's the next fork down its lane
// that isn't dipping too, or none for the ground.
pub fn Tree.landing(self, branch: Size, from: Size) -> Size? {
  require from < @forks.size
  spec floor = if result is some(fork) { @forks[fork].height } else { -1 }
  claim if result is some(fork) { fork < from and catches(self, branch, from, fork) }
  claim every fork in 0..@forks.size {
    if catches(self, branch, from, fork) { @forks[fork].height <= floor }
  }

  for fork in reverse 0..from {
    if @forks[fork].lane == @forks[from].lane and not @carries(branch, fork) { return fork }
  }

  none
}

// Whether a fork is in the way of a shoe that a branch has spilled from another fork.
pub spec fn catches(tree: Tree, branch: Size, from: Size, fork: Size) -> Bool {
  (above, below) = (tree.forks[from], tree.forks[fork])
  below.lane == above.lane and below.height < above.height and not tree.carries(branch, fork)
}
