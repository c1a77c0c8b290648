// Where everything is in the picture, at one moment.
import ../rules/shoes { Child, Shoe }
import ../rules/tree { Tree }
import ./geometry { Point }

// How far a branch's end sinks when it bears all that it can.
const full_sag = 7.0

pub const hanging_tilt = 38.0
const lace_length = 52.0
const blanket_y: F64 = geometry.ground + 66.0

// Shoes are drawn a little smaller on a blanket, so that seven fit.
pub const blanket_scale = 0.86

// The width that any shoe fits in, with its halo.
const shoe_width = 64.0

// Where a shoe is, and how many degrees its toe points down.
pub data Spot { at: Point, tilt: F64 = 0.0, scale: F64 = 1.0, hangs_from: Size? = none }

pub data Pose { shoes: List<Shoe>, forks: List<Point>, spots: List<Spot> }

// Each shoe hangs from its fork, or is on its owner's blanket.
pub fn at_rest(tree: Tree, shoes: [Shoe]) -> Pose {
  forks = sagging(tree, shoes)
  Pose { shoes, forks, spots: List.filled_by(shoes.size, i => spot_of(shoes, i, forks)) }
}

fn sagging(tree: Tree, shoes: [Shoe]) -> List<Point> {
  loads = tree.loads(shoes)
  var sags = List<F64>()
  for branch, fork in tree.forks {
    strain = min(F64(loads[branch]) / F64(max(fork.limit, 1)), 1.3)
    sags.push((fork.parent.map(parent => sags[parent]) else 0.0) + full_sag * strain)
  }

  List.filled_by(sags.size, i => geometry.unloaded(tree.forks[i]).moved(0.0, sags[i]))
}

fn spot_of(shoes: [Shoe], number: Size, forks: [Point]) -> Spot {
  fork = shoes[number].fork else return Spot { at: home(shoes, number), scale: blanket_scale }

  // Shoes that share a fork fan out, and take turns to hang lower.
  count = shoes.count(shoe => shoe.fork == fork)
  rank = shoes[..number].count(shoe => shoe.fork == fork)
  gap = min(42.0, 104.0 / F64(count))
  right = (F64(rank) - F64(count - 1) / 2.0) * gap
  down = lace_length + if count > 2 and rank % 2 == 1 { 18.0 } else { 0.0 }
  Spot { at: forks[fork].moved(right, down), tilt: hanging_tilt, hangs_from: fork }
}

// The pose with these shoes moved sideways, until none overlaps another or the picture's edge. They
// keep their order, and shrink only if there are too many to fit.
pub fn Pose.spread_out(self, numbers: [Size]) -> Pose {
  row = numbers.sorted_by(number => @spots[number].at.x)
  step = min(shoe_width, geometry.width / F64(max(row.size, 1)))
  slack = max(geometry.width - step * F64(row.size), 0.0)

  // The spare room to the left of each shoe. Where two overlap, the later one has less.
  spare = List.filled_by(row.size, i => @spots[row[i]].at.x - step * (F64(i) + 0.5))
  var spread = copy self
  for i, number in row {
    // Halfway between these, a heap spreads both ways.
    pushed_right = spare[..=i].max() else spare[i]
    pushed_left = spare[i..].min() else spare[i]
    edit spot = spread.spots[number]
    spot.at.x = ((pushed_left + pushed_right) / 2.0).clamp(0.0, slack) + step * (F64(i) + 0.5)
    spot.scale = step / shoe_width
  }

  spread
}

// A shoe's own place on its blanket. The pairs are nearest the trunk.
pub fn home(shoes: [Shoe], number: Size) -> Point {
  owner = shoes[number].owner
  count = shoes.count(shoe => shoe.owner == owner)
  rank = shoes[..number].count(shoe => shoe.owner == owner)
  along = (F64(rank) - F64(count - 1) / 2.0) * if count > 5 { 52.0 } else { 66.0 }
  Point { x: blanket(owner).x + facing(owner) * along, y: blanket_y }
}

pub fn blanket(child: Child) -> Point {
  Point { x: geometry.middle - facing(child) * 200.0, y: blanket_y }
}

// The first child stands on the left and faces right, and so do their shoes.
pub fn facing(child: Child) -> F64 {
  if child == :first { 1.0 } else { -1.0 }
}
