import ../rules/deal { Deal }
import ../rules/samples { a, b, c, e, game_of, mine, theirs }

fn motions(game: Game, throw: Throw) -> List<Motion> { beats(game, throw).map(beat => beat.motion) }

test "each spill is a dip and a fall, in the cascade's order" {
  game = game_of([mine(:skate), theirs(:clog)])
  expect motions(game, Throw { shoe: 0, fork: b }) == [:flight(0), :landing]
  expect motions(game, Throw { shoe: 0, fork: e })
    == [:flight(0), :landing, :dip(e), :fall, :landing, :dip(c), :fall, :landing, :gathering]
}

test "a film shows shoes falling only downward, and ends as the game does" (deal: Deal, pick: u8) {
  game = deal.game()
  throw = game.throws()[pick % game.throws().size]
  film = beats(game, throw)
  expect film.last()?.to == at_rest(game.tree, game.after(throw).shoes)
  for beat in film {
    if beat.motion != :fall { continue }
    for number, spot in beat.to.spots { expect spot.at.y >= beat.from.spots[number].at.y }
  }
}
