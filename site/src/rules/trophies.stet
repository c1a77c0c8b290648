// Which rivals have been beaten at which puzzles.
import json { Json }
import ./bout { Bout }
import ./orchard { Puzzle }
import ./rivals { Rival }

data Trophy is Json { puzzle: Puzzle, rival: Rival }

pub type Trophies { won: List<Trophy> }
pub Trophies is Json

pub fn Trophies.new() -> Trophies { Trophies { won: [] } }

// Only a win against a rival at one of the puzzles earns a trophy.
pub fn Trophies.award(edit self, bout: Bout) {
  :puzzle(puzzle) = bout.site else return
  trophy = Trophy { puzzle, rival: bout.rival else return }
  if bout.replay().1.outcome == :won(:first) and not @won.has(trophy) { @won.push(trophy) }
}

// A puzzle has the stars of the best rival who has been beaten there.
pub fn Trophies.stars(self, puzzle: Puzzle) -> Int {
  @won.filter(trophy => trophy.puzzle == puzzle).map(trophy => trophy.rival.stars()).max() else 0
}
