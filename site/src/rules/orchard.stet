// The games on offer: nine trees that were picked as puzzles, and any number of wild ones.
import json { Json }
import ./deal { Deal }
import ./game { Game }
import ./rivals { advise, hint_foresight }
import ./search { Search, deadline_for, is_sure_to_win }
import ./shoes { Child }
import ./species { Species }

// The first child can be sure to win each of these in `par` throws, and in no fewer. The seeds were
// picked for having few good openings, and cascades that are worth watching.
pub table Puzzle | title: Str        | par: Size | deal: Deal {
  windfall       | "Windfall"        | 2         | dealt(:apple, 1, 25)
  blossom        | "Blossom Time"    | 2         | dealt(:cherry, 1, 53)
  wellies        | "Wellies Too"     | 2         | dealt(:maple, 2, 49)
  leaning        | "Leaning Thorn"   | 3         | dealt(:hawthorn, 1, 301)
  acorns         | "Acorn Ladder"    | 3         | dealt(:oak, 1, 67)
  bumper         | "Bumper Crop"     | 3         | dealt(:apple, 2, 654)
  golden         | "Golden Hour"     | 3         | dealt(:maple, 2, 556)
  thicket        | "The Thicket"     | 4         | dealt(:hawthorn, 2, 2450)
  grandfather    | "Grandfather Oak" | 4         | dealt(:oak, 2, 5)
}

pub Puzzle is Json

fn dealt(species: Species, pair_count: deal.PairCount, seed: u32) -> Deal {
  Deal { species, pair_count, seed }
}

pub fn Puzzle.next(self) -> Puzzle? { Puzzle.all.get(Int(self) + 1) }

// A wild tree has both pairs, and nobody is sure to win on it in two rounds, which are four turns.
pub spec fn is_wild(deal: Deal) -> Bool {
  deal.pair_count == 2 and every child: Child { not is_sure_to_win(deal.game(), child, 4) }
}

// Most deals can be won almost at once. This finds the next one that can't, by either child, and on
// which a hint sees no sure win for the second. A link may still name a wild tree where it does.
pub fn wild_deal(number: u32) -> Deal {
  claim is_wild(result)

  // Nobody is dealt a game that they're told is lost before they've thrown.
  claim if advise(result.game(), hint_foresight, 0) returns hint { hint?.prospect != :bleak }

  // A hint sees three of the second child's throws, which take six turns.
  claim not is_sure_to_win(result.game(), :second, 6)

  species = Species.all[number % Species.all.size]
  var seed = number
  loop {
    if wild_deal_at(species, seed) is some(deal)
        and not second_child_wins_within(deal.game(), hint_foresight.defense) {
      return deal
    }

    seed = seed +% 1
  }
}

// The wild tree that has exactly this seed, if there is one.
pub fn wild_deal_at(species: Species, seed: u32) -> Deal? {
  spec wanted = Deal { species, pair_count: 2, seed }
  claim result == if is_wild(wanted) { some(wanted) } else { none }

  candidate = dealt(species, 2, seed)
  if lasts_two_rounds(candidate.game()) { candidate } else { none }
}

fn lasts_two_rounds(game: Game) -> Bool {
  // A round ends with the second child's throw.
  deadline = deadline_for(game, :second, 2)
  var search = Search()
  not search.wins_by(game, :first, deadline) and not search.wins_by(game, :second, deadline)
}

// Whether the second child is sure to win within this many of their own throws.
fn second_child_wins_within(game: Game, throws: Size) -> Bool {
  var search = Search()
  search.wins_by(game, :second, deadline_for(game, :second, throws))
}
