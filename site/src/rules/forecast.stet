// What a throw comes to, for showing before it's made and telling afterward.
import ./cascade { shoes_after }
import ./game { Game, Throw }
import ./shoes { Child, Kind }
import ./tree { weight_beyond }

// A branch that dips, and the load that makes it.
pub data Dip { branch: Size, load: Int }

pub data Forecast {
  dips: List<Dip>,
  // The shoes that reach the ground, by their numbers. That may include the one that was thrown.
  freed: List<Size>,
  after: Game,
}

pub fn Forecast.of(game: Game, throw: Throw) -> Forecast {
  require game.allows(throw)
  claim result.after == game.after(throw)
  claim every number in 0..game.shoes.size {
    result.freed.has(number)
      == (result.after.shoes[number].is_down()
        and (number == throw.shoe or not game.shoes[number].is_down()))
  }

  claim result.dips.size == game.spills(throw).size
  claim every i, spill in game.spills(throw) {
    before = shoes_after(game.lodged(throw), game.spills(throw), i)
    result.dips[i].branch == spill.branch
      and result.dips[i].load == weight_beyond(game.tree, before, spill.branch)
  }

  (lodged, spills, after) = (game.lodged(throw), game.spills(throw), game.after(throw))
  var dips = List<Dip>(), freed = List<Size>()
  for i, spill in spills {
    loads = game.tree.loads(shoes_after(lodged, spills, i))
    dips.push(Dip { branch: spill.branch, load: loads[spill.branch] })
  }

  for number, shoe in after.shoes {
    // The prover can do without this, but takes far longer.
    invariant every i: Size {
      freed.has(i) == (i < number and after.shoes[i].is_down() and not lodged[i].is_down())
    }

    if shoe.is_down() and not lodged[number].is_down() { freed.push(number) }
  }

  Forecast { dips, freed, after }
}

// The ammunition that a child gets back.
pub fn Forecast.returns_to(self, child: Child) -> List<Kind> {
  @freed
    .map(number => @after.shoes[number])
    .filter(shoe => shoe.owner == child)
    .map(shoe => shoe.kind)
}
