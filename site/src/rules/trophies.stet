// Which rivals have been beaten at which puzzles.
import json { Json }
import ./bout { Bout }
import ./orchard { Puzzle }
import ./rivals { Rival }

data Trophy is Json { puzzle: Puzzle, rival: Rival }

pub type Trophies { won: List<Trophy> }
pub Trophies is Json

pub fn Trophies.new() -> Trophies { Trophies { won: [] } }

// Only a win against a rival at one of the puzzles earns a trophy.
pub fn Trophies.award(edit self, bout: Bout) {
  // None is ever lost, and only the one that was earned is gained.
  claim every trophy: Trophy {
    @won.has(trophy)
      == ((old @won).has(trophy)
        or (bout.site == :puzzle(trophy.puzzle)
          and bout.rival == trophy.rival
          and bout.replay().1.outcome == :won(:first)))
  }

  :puzzle(puzzle) = bout.site else return
  trophy = Trophy { puzzle, rival: bout.rival else return }
  if bout.replay().1.outcome == :won(:first) and not @won.has(trophy) { @won.push(trophy) }
}

// A puzzle has the stars of the best rival who has been beaten there.
pub fn Trophies.stars(self, puzzle: Puzzle) -> Int {
  spec has_beaten_wren = @won.has(Trophy { puzzle, rival: :wren })
  spec has_beaten_mo = @won.has(Trophy { puzzle, rival: :mo })
  spec has_beaten_pip = @won.has(Trophy { puzzle, rival: :pip })
  claim result
    == if has_beaten_wren { 3 } else if has_beaten_mo { 2 } else if has_beaten_pip { 1 } else { 0 }

  @won.filter(trophy => trophy.puzzle == puzzle).map(trophy => trophy.rival.stars()).max() else 0
}
