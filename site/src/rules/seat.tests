// Red's clog on G, and then Blue's skate on F, which completes Red's pair.
const throws: List<Throw> = [Throw { shoe: 1, fork: 6 }, Throw { shoe: 7, fork: 5 }]

test "only a game that has begun and isn't over is offered back" {
  bouts = List.filled_by(3, count => Bout { throws: throws[..count] })
  expect bouts.map(bout => Seat(bout).starting(:puzzle(:blossom), :mo).replaced)
    == [none, some(bouts[1]), none]
}

test "a saved seat that would offer to replace a throw isn't read" {
  (begun, fresh) = (json.encode(Bout { throws: throws[..1] }), json.encode(Bout {}))
  expect json.try_decode<Seat>("\{\"bout\":{fresh},\"replaced\":{begun}\}") is not none
  expect json.try_decode<Seat>("\{\"bout\":{begun},\"replaced\":{begun}\}") is none
}
