// A slow, plain game, written from the rules in README.md. It shares no function or constant with
// the real one, so that a slip in something that the claims call is noticed too.
import random
import ./deal { Deal }
import ./forecast { Dip, Forecast }
import ./game { Game, Outcome, Throw }
import ./shoes { Child, Kind, Shoe }
import ./tree { Fork, Tree }

type Model {
  forks: List<Fork>,
  shoes: List<Shoe>,
  turns_taken: Int = 0,
  outcome: Outcome = :playing,
}

table weight_of(kind: Kind) -> Int {
  :flip_flop        => 1
  :clog or :sneaker => 2
  :welly            => 3
  :skate            => 4
}

// A branch's own fork, and all that grow from it.
fn Model.beyond(self, branch: Size) -> List<Size> {
  var found: List<Size> = [branch]
  for twig, fork in @forks {
    if fork.parent == branch { found += @beyond(twig) }
  }

  found
}

fn Model.load(self, branch: Size) -> Int {
  @beyond(branch)
    .sum(fork => @shoes.filter(shoe => shoe.fork == fork).sum(shoe => weight_of(shoe.kind)))
}

fn Model.numbers(self) -> List<Size> { List<Size>.filled_by(@forks.size, number => number) }

fn Model.at_hand(self, child: Child) -> List<Kind> {
  @shoes.filter(shoe => shoe.owner == child and shoe.fork is none).map(shoe => shoe.kind)
}

fn Model.has_pair(self, child: Child) -> Bool {
  Set.of(@at_hand(child)).size < @at_hand(child).size
}

fn Model.thrower(self) -> Child { Child.all[@turns_taken % 2] }

fn Model.throws(self) -> List<Throw> {
  if @outcome != :playing { return [] }
  var throws = List<Throw>()
  for number, shoe in @shoes {
    if shoe.owner != @thrower() or shoe.fork is not none { continue }
    for fork in @numbers() {
      if @forks[fork].height <= 480 { throws.push(Throw { shoe: number, fork }) }
    }
  }

  throws
}

fn Model.spill(edit self, branch: Size) {
  dipping = @beyond(branch)
  for number in 0..@shoes.size {
    from = @shoes[number].fork else continue
    if not dipping.has(from) { continue }
    @shoes[number].fork = @numbers()
      .filter(fork => @forks[fork].lane == @forks[from].lane and not dipping.has(fork))
      .filter(fork => @forks[fork].height < @forks[from].height)
      .max_by(fork => @forks[fork].height)
  }
}

// Returns the branches that dip, in order.
fn Model.throw(edit self, throw: Throw) -> List<Dip> {
  (thrower, other) = (@thrower(), Child.all[(@turns_taken + 1) % 2])
  @shoes[throw.shoe].fork = throw.fork
  var dips = List<Dip>()
  loop {
    overloaded = @numbers().filter(branch => @load(branch) > @forks[branch].limit)
    branch = overloaded.max_by(fork => @forks[fork].height) else break
    dips.push(Dip { branch, load: @load(branch) })
    @spill(branch)
    for child in [other, thrower] {
      if @outcome == :playing and @has_pair(child) { @outcome = :won(child) }
    }
  }

  @turns_taken += if @at_hand(other).is_empty() { 2 } else { 1 }
  if @outcome == :playing and @shoes.all(shoe => shoe.fork is not none) { @outcome = :out_of_shoes }
  if @outcome == :playing and @turns_taken >= 20 { @outcome = :called_in }
  dips
}

// Plays a game to its end at random, and tries every throw on the way in both.
fn play_both(start: Game, edit rng: random.Rng) -> Outcome {
  var game = start, model = Model { forks: start.tree.forks, shoes: start.shoes }
  loop {
    expect game.throws() == model.throws()
    for throw in model.throws() {
      var next = copy model
      expect Forecast.of(game, throw).dips == next.throw(throw)
      after = game.after(throw)
      expect (after.shoes, after.outcome) == (next.shoes, next.outcome)
      expect after.turns_taken == next.turns_taken
    }

    throw = rng.choice(model.throws()) else return game.outcome
    game = game.after(throw)
    _ = model.throw(throw)
  }
}

test "a dealt game goes as the plain one does" (deal: Deal, seed: u32) {
  set_time_limit(120s)
  var rng = random.new(seed)
  _ = play_both(deal.game(), edit rng)
}

// A few weak branches in three lanes, so that they overhang each other in ways that no species
// does.
pub fn tangle(edit rng: random.Rng) -> Tree {
  var forks = List<Fork>()
  for number in 0..1 + rng.below(8) {
    parent = Size.of(rng.below(number + 1) - 1)
    forks.push(Fork { lane: rng.below(3), height: 400 + 20 * number, parent, limit: rng.below(9) })
  }

  Tree.of(forks) else panic("a tangle should be upright")
}

pub fn scattered_shoes(tree: Tree, edit rng: random.Rng) -> List<Shoe> {
  var shoes = List<Shoe>()
  for _ in 0..2 + rng.below(7) {
    (owner, kind) = (Child.all[rng.below(2)], Kind.all[rng.below(5)])
    shoes.push(Shoe {
      owner,
      kind,
      fork: if rng.chance(0.5) { rng.below(tree.forks.size) } else { none },
    })
  }

  shoes
}

test "a game on any tangle of branches goes as the plain one does, whichever way it ends" {
  set_time_limit(120s)
  var rng = random.new(1), endings = Set<Outcome>()
  for _ in 0..2000 {
    tree = tangle(edit rng)
    game = Game.start(tree, scattered_shoes(tree, edit rng)) else continue
    endings.add(play_both(game, edit rng))
  }

  expect [Outcome.won(:first), :won(:second), :out_of_shoes, :called_in].all(
    end => endings.has(end)
  )
}
