// What happens when a branch is overloaded.
import ./shoes { Shoe }
import ./tree { Tree, weight_beyond }

// One branch dipping, and where every shoe is once its spill has landed.
pub data Spill { branch: Size, shoes: List<Shoe> }

pub spec fn is_overloaded(tree: Tree, shoes: [Shoe], branch: Size) -> Bool {
  weight_beyond(tree, shoes, branch) > tree.forks[branch].limit
}

pub spec fn is_at_rest(tree: Tree, shoes: [Shoe]) -> Bool {
  every branch in 0..tree.forks.size { not is_overloaded(tree, shoes, branch) }
}

// Whether a branch is overloaded, and is higher than any other that is, on whichever limb.
pub spec fn is_highest_overloaded(tree: Tree, shoes: [Shoe], branch: Size) -> Bool {
  branch < tree.forks.size
    and is_overloaded(tree, shoes, branch)
    and every other in 0..tree.forks.size {
      if other != branch and is_overloaded(tree, shoes, other) {
        tree.forks[other].height < tree.forks[branch].height
      }
    }
}

// Whether a branch is overloaded, while none further out on it is.
pub spec fn is_outermost(tree: Tree, shoes: [Shoe], branch: Size) -> Bool {
  branch < tree.forks.size
    and is_overloaded(tree, shoes, branch)
    and every other in 0..tree.forks.size {
      if other != branch and tree.carries(branch, other) { not is_overloaded(tree, shoes, other) }
    }
}

// Whether these are the same shoes, each where it was or lower in the same lane.
pub spec fn only_fell(tree: Tree, before: [Shoe], after: [Shoe]) -> Bool {
  after.size == before.size and every i, was in before {
    after[i].owner == was.owner
      and after[i].kind == was.kind
      and is_at_or_under(tree, after[i].fork, was.fork)
  }
}

pub spec fn is_at_or_under(tree: Tree, now: Size?, was: Size?) -> Bool {
  low = now else return true
  high = was else return false
  low < tree.forks.size
    and high < tree.forks.size
    and tree.forks[low].lane == tree.forks[high].lane
    and tree.forks[low].height <= tree.forks[high].height
}

// Whether every shoe that the branch carried is at its landing, and no other shoe has moved.
pub spec fn has_spilled(tree: Tree, branch: Size, before: [Shoe], after: [Shoe]) -> Bool {
  after.size == before.size and every i, was in before {
    if was.fork is some(from) and tree.carries(branch, from) {
      after[i] == Shoe { ..was, fork: tree.landing(branch, from) }
    } else {
      after[i] == was
    }
  }
}

// The highest overloaded branch dips first, so a twig always goes before the limb that it's on.
pub fn next_to_dip(tree: Tree, shoes: [Shoe]) -> Size? {
  require tree.has_forks_for(shoes)
  claim if result is some(branch) { is_highest_overloaded(tree, shoes, branch) }
  claim if result is some(branch) { is_outermost(tree, shoes, branch) }
  claim (result is none) == is_at_rest(tree, shoes)

  loads = tree.loads(shoes)
  for branch in reverse 0..loads.size {
    if loads[branch] > tree.forks[branch].limit { return branch }
  }

  none
}

fn spill(tree: Tree, shoes: [Shoe], branch: Size) -> List<Shoe> {
  require tree.has_forks_for(shoes)
  claim has_spilled(tree, branch, shoes, result)
  claim only_fell(tree, shoes, result)

  shoes.map(shoe => match shoe.fork {
    some(from) if tree.carries(branch, from) => Shoe { ..shoe, fork: tree.landing(branch, from) }
    else => shoe
  })
}

// Where the shoes are after the first few spills of a cascade.
pub fn shoes_after(start: [Shoe], spills: [Spill], count: Size) -> [Shoe] {
  require count <= spills.size

  if count == 0 { start } else { spills[count - 1].shoes }
}

// Every spill that follows from these shoes, in order.
pub fn cascade(tree: Tree, start: [Shoe]) -> List<Spill> {
  require tree.has_forks_for(start)
  claim terminates
  claim every i, step in result {
    before = shoes_after(start, result, i)
    is_highest_overloaded(tree, before, step.branch)
      and is_outermost(tree, before, step.branch)
      and has_spilled(tree, step.branch, before, step.shoes)
      and only_fell(tree, before, step.shoes)
  }

  claim only_fell(tree, start, shoes_after(start, result, result.size))
  claim every step in result {
    only_fell(tree, step.shoes, shoes_after(start, result, result.size))
  }

  claim is_at_rest(tree, shoes_after(start, result, result.size))

  var spills = List<Spill>()
  loop {
    decreases drop_left(shoes_after(start, spills, spills.size))

    shoes = shoes_after(start, spills, spills.size)
    branch = next_to_dip(tree, shoes) else return spills
    fallen = spill(tree, shoes, branch)
    proof a_spill_lowers_shoes(tree, branch, shoes, fallen)
    spills.push(Spill { branch, shoes: fallen })
  }
}

// How far the shoes could still fall, counted in forks. Each spill uses up some of it.
spec fn drop_left(shoes: [Shoe]) -> Int { shoes.sum(shoe => (shoe.fork else -1) + 1) }

proof fn a_spill_lowers_shoes(tree: Tree, branch: Size, before: [Shoe], after: [Shoe]) {
  require has_spilled(tree, branch, before, after)
  claim 0 <= drop_left(after) <= drop_left(before)
  claim if weight_beyond(tree, before, branch) > 0 { drop_left(after) < drop_left(before) }

  if before.size > 0 {
    a_spill_lowers_shoes(tree, branch, before[..before.size - 1], after[..after.size - 1])
  }
}
