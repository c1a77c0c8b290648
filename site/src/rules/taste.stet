// A rough guess at who's ahead, for choosing among throws that the search can't tell apart.
import ./game { Game }
import ./shoes { Child, Shoe }
import ./tree { Tree }

// Each branch that a shoe still has to get past counts as this much weight.
const effort_per_branch = 3

// The higher this is, the better the game looks for the child.
pub fn appeal(game: Game, child: Child) -> Int {
  lead = effort_left(game, child.other()) - effort_left(game, child)
  2 * lead + armory(game, child) - armory(game, child.other())
}

// A second shoe to throw is worth more than a heavier first one, but only up to a point.
fn armory(game: Game, child: Child) -> Int {
  min(game.shoes.count(shoe => shoe.owner == child and shoe.is_down()), 2)
}

// The effort that the child's easiest pair would take.
fn effort_left(game: Game, child: Child) -> Int {
  loads = game.tree.loads(game.shoes)
  var efforts = List<Int>()
  for later, shoe in game.shoes {
    for mate in game.shoes[..later] {
      if shoe.owner == child and shoe.matches(mate) {
        efforts.push(effort(game.tree, loads, shoe) + effort(game.tree, loads, mate))
      }
    }
  }

  efforts.min() else 0
}

fn effort(tree: Tree, loads: [Int], shoe: Shoe) -> Int {
  fork = shoe.fork else return 0
  branches = tree.forks[..fork + 1].count(lower => lower.lane == tree.forks[fork].lane)
  branches * effort_per_branch + least_spare(tree, loads, fork)
}

// The least weight that any branch between this one and the trunk has to spare.
fn least_spare(tree: Tree, loads: [Int], branch: Size) -> Int {
  decreases branch

  spare = tree.forks[branch].limit - loads[branch]
  parent = tree.forks[branch].parent else return spare
  min(spare, least_spare(tree, loads, parent))
}
