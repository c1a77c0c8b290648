import ./samples { bout_of, gift_to_red }

// The second of these ends the game.
const throws: List<Throw> = gift_to_red().throws

test "only a game that has begun and isn't over is offered back" {
  bouts = List.filled_by(3, count => Bout { throws: throws[..count] })
  expect bouts.map(bout => Seat(bout).starting(:puzzle(:blossom), :mo).offer)
    == [none, some(bouts[1]), none]
}

test "a game that's cut back is offered whole, and nothing but a throw ends that offer" {
  whole = Bout { rival: none, throws }
  cut = Seat(whole).cut_back(1)
  expect cut.bout == Bout { rival: none, throws: throws[..1] }
  later = [cut, cut.cut_back(0), cut.taken_back(), cut.starting(:puzzle(:blossom), :mo)]
  expect later.all(seat => seat.offer == whole and seat.taking_offer() == Seat(whole))
  expect cut.followed_by(throws[1]).offer is none
}

fn is_read(bout: Bout, offer: Bout) -> Bool {
  json.try_decode<Seat>("\{\"bout\":{json.encode(bout)},\"replaced\":{json.encode(offer)}\}")
    is not none
}

test "a saved seat that would offer to replace a throw isn't read" {
  (begun, whole) = (Bout { throws: throws[..1] }, Bout { throws })
  expect is_read(Bout {}, begun) and is_read(begun, whole)
  expect not is_read(whole, begun)
  expect not is_read(Bout { ..bout_of(:windfall, [(:flip_flop, 'A')]), rival: whole.rival }, whole)
  expect not is_read(Bout { ..begun, rival: :mo }, whole)
  expect not is_read(Bout { ..begun, site: :puzzle(:blossom) }, whole)
}
