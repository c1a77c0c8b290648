// All that one tab keeps: its bout, and the offer of one that was replaced or cut back.
import json { Json }
import ./bout { Bout, Site }
import ./game { Throw }
import ./rivals { Rival }

pub type Seat { pub readonly bout: Bout, pub readonly offer: Bout? }
  // So taking the offer never costs a throw.
  claim if @offer is some(offered) { @bout.throws.is_empty() or is_start_of(@bout, offered) }

fn is_start_of(part: Bout, whole: Bout) -> Bool {
  part.throws.size <= whole.throws.size
    and part == Bout { ..whole, throws: whole.throws[..part.throws.size] }
}

// Seats are already saved with that name for the offer.
pub Seat is Json { offer as "replaced" }

pub fn Seat.new(bout: Bout) -> Seat {
  claim result.bout == bout and result.offer is none

  Seat { bout, offer: none }
}

// The seat that carries on from a bout. It has this seat's offer only if that stood beside it.
pub fn Seat.resuming(self, bout: Bout) -> Seat {
  claim result.bout == bout
  claim result.offer == if bout == @bout { @offer } else { none }

  if bout == @bout { self } else { Seat(bout) }
}

pub fn Seat.followed_by(self, throw: Throw) -> Seat {
  claim result.bout == @bout.followed_by(throw) and result.offer is none

  Seat(@bout.followed_by(throw))
}

pub fn Seat.taken_back(self) -> Seat {
  claim result.bout == @bout.taken_back() and result.offer == @offer

  Seat { ..self, bout: @bout.taken_back() }
}

// A new bout, in place of this seat's.
pub fn Seat.starting(self, site: Site, rival: Rival?) -> Seat {
  claim result.bout == Bout { site, rival, throws: [] }
  claim if @offer is none {
    result.offer
      == if not @bout.replay().0.is_empty() and @bout.replay().1.outcome == :playing {
        some(@bout)
      } else {
        none
      }
  }

  // A second slip doesn't lose the game that the first one replaced.
  claim if @offer is not none { result.offer == @offer }

  (turns, game) = @bout.replay()
  is_under_way = not turns.is_empty() and game.outcome == :playing
  Seat {
    bout: Bout { site, rival },
    offer: if is_under_way and @offer is none { @bout } else { @offer },
  }
}

// The bout with just its first few throws. The whole of it is offered, unless another already is.
pub fn Seat.cut_back(self, kept: Size) -> Seat {
  require kept < @bout.throws.size
  claim result.bout == Bout { ..@bout, throws: @bout.throws[..kept] }
  claim result.offer == (@offer else @bout)

  // Trying again never loses a game, however often it's done.
  claim result.taking_offer().bout == (@offer else @bout)

  Seat { bout: Bout { ..@bout, throws: @bout.throws[..kept] }, offer: @offer else @bout }
}

// What "Back to last game" does.
pub fn Seat.taking_offer(self) -> Seat {
  claim result.bout == (@offer else @bout) and result.offer is none

  Seat(@offer else @bout)
}
