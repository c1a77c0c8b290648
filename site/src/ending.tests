import json
import test_tabs { BrowserTab, css }
import ./helpers { first_loads, headline, loads, open_game, throw }
import ./rules/bout { Bout }
import ./rules/game { Throw }
import ./rules/orchard { Puzzle }

with test_tabs

fn verdict(tab: BrowserTab) -> Text { tab.texts(css(".verdict")).join("") }

test "a throw that completes the other pair loses, and earns no star" {
  tab = open_game()
  throw(tab, "clog", 'G')
  throw(tab, "skate", 'F')
  expect headline(tab) == "Red wins!" and verdict(tab) == "Red walks home in a matching pair."
  expect tab.count(css(".sparkle")) == 2 and tab.count(css(".prize")) == 0
  tab.click("Play again")
  expect loads(tab) == first_loads
}

test "the sun sets on a draw after ten rounds" {
  tab = open_game()

  // A skate falls straight back from D, and both children have been doing that for nine rounds.
  throws = List.filled_by(18, turn => Throw { shoe: if turn % 2 == 0 { 2 } else { 7 }, fork: 3 })
  tab.store(:local, "bout", json.encode(Bout { rival: none, throws }))
  tab.reload()
  tab.set_frame_rate(10)
  throw(tab, "skate", 'D')
  expect tab.is_visible("Round 10 of 10")
  throw(tab, "skate", 'D')
  expect headline(tab) == "Called in for supper"
  expect verdict(tab) == "10 rounds have gone by with no pair down, so it’s a draw."
}

test "the end of a wild game leads on to another tree" {
  tab = open_game()
  throws = [Throw { shoe: 1, fork: 6 }, Throw { shoe: 7, fork: 5 }]
  won = json.encode(Bout { site: :wild(Puzzle.windfall.deal), rival: none, throws })
  var seen = Set<Text>.of([first_loads])
  for _ in 0..2 {
    tab.store(:local, "bout", won)
    tab.reload()
    tab.click("Find a wild tree")
    expect headline(tab) == "Red’s throw"
    seen.add(loads(tab))
  }

  expect seen.size == 3
}
