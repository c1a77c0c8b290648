// All that one tab keeps: its bout, and the way back to one that was replaced or cut back.
import json { Json }
import ./bout { Bout, Site }
import ./game { Throw }
import ./rivals { Rival }

pub type Seat { pub readonly bout: Bout, pub readonly replaced: Bout? }
  // So going back never costs a throw.
  claim if @replaced is some(offer) { @bout.throws.is_empty() or is_start_of(@bout, offer) }

fn is_start_of(part: Bout, whole: Bout) -> Bool {
  part.throws.size <= whole.throws.size
    and part == Bout { ..whole, throws: whole.throws[..part.throws.size] }
}

pub Seat is Json

pub fn Seat.new(bout: Bout) -> Seat {
  claim result.bout == bout and result.replaced is none

  Seat { bout, replaced: none }
}

// The seat that carries on from a bout. It has this seat's offer only if that stood beside it.
pub fn Seat.resuming(self, bout: Bout) -> Seat {
  claim result.bout == bout
  claim result.replaced == if bout == @bout { @replaced } else { none }

  if bout == @bout { self } else { Seat(bout) }
}

pub fn Seat.followed_by(self, throw: Throw) -> Seat {
  claim result.bout == @bout.followed_by(throw) and result.replaced is none

  Seat(@bout.followed_by(throw))
}

pub fn Seat.taken_back(self) -> Seat {
  claim result.bout == @bout.taken_back() and result.replaced == @replaced

  Seat { ..self, bout: @bout.taken_back() }
}

// A new bout, in place of this seat's.
pub fn Seat.starting(self, site: Site, rival: Rival?) -> Seat {
  claim result.bout == Bout { site, rival, throws: [] }
  claim if @replaced is none {
    result.replaced
      == if not @bout.replay().0.is_empty() and @bout.replay().1.outcome == :playing {
        some(@bout)
      } else {
        none
      }
  }

  // A second slip doesn't lose the game that the first one replaced.
  claim if @replaced is not none { result.replaced == @replaced }

  (turns, game) = @bout.replay()
  is_under_way = not turns.is_empty() and game.outcome == :playing
  Seat {
    bout: Bout { site, rival },
    replaced: if is_under_way and @replaced is none { @bout } else { @replaced },
  }
}

// The bout with just its first few throws. The whole of it is offered, unless another already is.
pub fn Seat.cut_back(self, kept: Size) -> Seat {
  require kept < @bout.throws.size
  claim result.bout == Bout { ..@bout, throws: @bout.throws[..kept] }
  claim result.replaced == (@replaced else @bout)

  // Trying again never loses a game, however often it's done.
  claim result.gone_back().bout == (@replaced else @bout)

  Seat { bout: Bout { ..@bout, throws: @bout.throws[..kept] }, replaced: @replaced else @bout }
}

pub fn Seat.gone_back(self) -> Seat {
  claim result.bout == (@replaced else @bout) and result.replaced is none

  Seat(@replaced else @bout)
}
