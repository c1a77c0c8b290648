// This tab's seat and the stars, as the browser keeps them.
import storage
import ./rules/bout { Bout }
import ./rules/seat { Seat }
import ./rules/trophies { Trophies }

// The game that changed last in any tab is saved twice. "bout" is the one that counts, since
// earlier versions of the page read and write only that. "latest_seat" adds the offer, if it has
// that bout.
live latest_bout = storage.slot("bout", Bout {})
live latest_seat = storage.slot("latest_seat", Seat(Bout {}))

fn latest() -> Seat { @latest_seat.value.resuming(@latest_bout.value) }

fn set_latest(next: Seat) {
  @latest_bout.set(next.bout)
  @latest_seat.set(next)
}

// Each tab plays a game of its own, and a new one carries on from the latest.
live saved_seat = storage.slot("seat", Seat(Bout {}), area: :session)
pub var seat = @saved_seat.found else latest()

pub fn save(next: Seat) {
  // The latest game may be another tab's, which only a change to this one should replace.
  if next.bout != @seat.bout { set_latest(next) }
  @saved_seat.set(next)
  @seat = next
}

// The seat as it's now saved, which another of this tab's pages may have changed.
pub fn read_again() {
  @saved_seat.read_again()
  @seat = @saved_seat.found else @seat
}

// All tabs share the stars.
pub live trophies = storage.slot("trophies", Trophies())

pub fn award_stars(finished: Bout) { @trophies.change(it => it.award(finished)) }
