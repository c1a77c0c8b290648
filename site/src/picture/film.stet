// A throw and its cascade, as a series of movements from one pose to the next.
import ../rules/game { Game, Throw }
import ../rules/shoes { Shoe }
import ../rules/tree { Tree }
import ./geometry { Point, ground, mix, scatter }
import ./kids
import ./pose { Pose, Spot, at_rest }

pub type Motion = flight(shoe: Size) | landing | dip(branch: Size) | fall | gathering

pub table seconds(motion: Motion) -> F64 {
  :flight(_) => 0.65
  :landing   => 0.35
  :dip(_)    => 0.55
  :fall      => 0.45
  :gathering => 0.5
}

pub data Beat { motion: Motion, from: Pose, to: Pose }

type Film { pose: Pose, beats: List<Beat> = [] }

fn Film.add(edit self, motion: Motion, to: Pose) {
  @beats.push(Beat { motion, from: @pose, to })
  @pose = to
}

// The shoes that are on the move reach their places, and only then does the tree feel their weight.
fn Film.add_arrival(edit self, motion: Motion, landed: Pose) {
  var arrived = copy @pose
  for number, shoe in landed.shoes {
    if shoe != @pose.shoes[number] {
      arrived.spots[number] = Spot { ..landed.spots[number], hangs_from: none }
    }
  }

  @add(motion, arrived)
  @add(:landing, landed)
}

// The pose before a throw, with the shoe in the thrower's hand.
pub fn ready(game: Game, shoe: Size?) -> Pose {
  var resting = at_rest(game.tree, game.shoes)
  if shoe is some(number) { resting.spots[number].at = kids.hand(game.thrower()) }
  resting
}

pub fn beats(game: Game, throw: Throw) -> List<Beat> {
  var film = Film { pose: ready(game, throw.shoe) }
  film.add_arrival(:flight(throw.shoe), at_rest(game.tree, game.lodged(throw)))
  for spill in game.spills(throw) {
    film.add(:dip(spill.branch), dipped(game.tree, film.pose, spill.branch))
    film.add_arrival(:fall, fallen(game.tree, film.pose, spill.shoes))
  }

  gathered = at_rest(game.tree, film.pose.shoes)
  if gathered != film.pose { film.add(:gathering, gathered) }
  film.beats
}

// The branch bows down with all that it carries, and its tips go furthest.
fn dipped(tree: Tree, before: Pose, branch: Size) -> Pose {
  var bowed = copy before
  for fork, point in before.forks {
    if not tree.carries(branch, fork) { continue }
    drop = 30.0 + 0.11 * (point.x - before.forks[branch].x).abs()
    bowed.forks[fork].y += drop
    for edit spot in bowed.spots {
      if spot.hangs_from == fork {
        spot = Spot { ..spot, at: spot.at.moved(0.0, drop), tilt: 70.0 }
      }
    }
  }

  bowed
}

// A shoe that reaches the grass lies where it fell, until the cascade is over.
fn fallen(tree: Tree, before: Pose, shoes: [Shoe]) -> Pose {
  var landed = at_rest(tree, shoes)
  for number, shoe in shoes {
    was = before.spots[number]
    if before.shoes[number].is_down() {
      landed.spots[number] = was
    } else if shoe.is_down() {
      landed.spots[number] = Spot {
        at: Point {
          x: was.at.x + 22.0 * scatter(number, 4),
          y: ground + 10.0 * scatter(number, 5),
        },
      }
    }
  }

  landed
}

// The pose partway through a beat, as `progress` goes from 0 to 1.
pub fn Beat.at(self, progress: F64) -> Pose {
  share = eased(@motion, progress)
  var spots = List.filled_by(@to.spots.size, i => between(@from.spots[i], @to.spots[i], share))
  if @motion is :flight(shoe) {
    spots[shoe].at.y -= 520.0 * progress * (1.0 - progress)
    spots[shoe].tilt -= 720.0 * (1.0 - progress)
  }

  forks = List.filled_by(@to.forks.size, i => @from.forks[i].toward(@to.forks[i], share))
  Pose { shoes: @to.shoes, forks, spots }
}

fn between(from: Spot, to: Spot, share: F64) -> Spot {
  Spot {
    at: from.at.toward(to.at, share),
    tilt: mix(from.tilt, to.tilt, share),
    scale: mix(from.scale, to.scale, share),
    hangs_from: to.hangs_from,
  }
}

fn eased(motion: Motion, progress: F64) -> F64 {
  left = 1.0 - progress
  match motion {
    :flight(_) => progress
    // Wood springs a little past where it will rest.
    :landing => 1.0 - 3.5 * left.powi(3) + 2.5 * left.powi(2)
    :fall => progress * progress
    :dip(_) | :gathering => progress * progress * (3.0 - 2.0 * progress)
  }
}
