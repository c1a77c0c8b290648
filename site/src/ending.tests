import test_tabs { BrowserTab, css }
import ./helpers {
  choose, diary, first_loads, fork, headline, loads, offer_button, open_bout, open_game, pick,
  throw, win_by_hints,
}
import ./rules/bout { Bout }
import ./rules/orchard { Puzzle }
import ./rules/samples { bout_of, gift_to_red }
import ./rules/shoes { Kind }

with test_tabs

fn verdict(tab: BrowserTab) -> Text { tab.texts(css(".verdict")).join("") }

test "a throw that completes the other pair loses, and earns no star" {
  tab = open_game()
  throw(tab, "clog", 'G')
  throw(tab, "skate", 'F')
  expect headline(tab) == "Red wins!" and verdict(tab) == "Red walks home in a matching pair."
  expect tab.count(css(".sparkle")) == 2 and tab.count(css(".prize")) == 0
  tab.click("Play again")
  expect loads(tab) == first_loads
}

// Throws the skate at E, and gives the sentence that was shown as it was aimed.
fn end_with_skate(tab: BrowserTab) -> List<Text> {
  pick(tab, "skate")
  tab.hover(fork('E'))
  stakes = tab.texts(css(".stakes"))
  throw(tab, "skate", 'E')
  stakes
}

test "a spill that completes both pairs is warned of, and goes against the thrower" {
  tab = open_game()
  throw(tab, "clog", 'B')
  throw(tab, "skate", 'A')
  expect end_with_skate(tab) == ["Careful! This throw gives Blue the win."]
  expect headline(tab) == "Blue wins!"
  expect verdict(tab) == "Both pairs landed together, and that goes against the thrower."
}

test "a cascade that completes both pairs is won by the one that lands first" {
  tab = open_game()
  throw(tab, "clog", 'B')
  throw(tab, "skate", 'F')
  throw(tab, "skate", 'E')
  expect end_with_skate(tab) == ["That’s a pair. This throw wins!"]
  expect headline(tab) == "Blue wins!"
  expect verdict(tab) == "Blue’s pair landed just before the other."
}

test "beating Wren at the last puzzle leads on only to a wild tree" {
  set_time_limit(120s)
  tab = open_game(against: "vs Wren ★★★")
  choose(tab, "Grandfather Oak")
  win_by_hints(tab)
  expect diary(tab).count(told => told.starts_with("Your ")) == 4
  expect tab.texts(css(".prize")) == ["★★★"]
  expect tab.texts(css(".ending button")) == ["Find a wild tree"]
  tab.click("Find a wild tree")
  expect tab.texts(css(".choices button"))[0].starts_with("A wild ")
    and tab.value("Rival") == "wren"
  expect headline(tab) == "Your throw"
    and diary(tab).is_empty()
    and not tab.is_visible(offer_button)
}

test "beating a rival leads on to the next one, at the same tree" {
  tab = open_bout(Bout { ..gift_to_red(), rival: :mo })
  tab.click("Try Wren here")
  expect tab.value("Rival") == "wren" and loads(tab) == first_loads
}

test "losing to a rival shows no prize, and offers no tougher one" {
  tab = open_bout(Bout { ..bout_of(:windfall, [(:skate, 'E'), (:skate, 'C')]), rival: :mo })
  expect headline(tab) == "Mo wins!" and tab.count(css(".prize")) == 0
  expect tab.texts(css(".ending button")) == ["Play again", "Next tree"]
}

test "the sun sets on a draw after ten rounds" {
  // A skate falls straight back from D, and both children have been doing that for nine rounds.
  tab = open_bout(bout_of(:windfall, List.filled(18, (Kind.skate, 'D'))))
  throw(tab, "skate", 'D')
  expect tab.is_visible("Round 10 of 10")
  throw(tab, "skate", 'D')
  expect headline(tab) == "Called in for supper"
  expect verdict(tab) == "10 rounds have gone by with no pair down, so it’s a draw."
}

test "the end of a wild game leads on to another tree" {
  var seen = Set<Text>.of([first_loads])
  for _ in 0..2 {
    tab = open_bout(Bout { ..gift_to_red(), site: :wild(Puzzle.windfall.deal) })
    tab.click("Find a wild tree")
    expect headline(tab) == "Red’s throw"
    seen.add(loads(tab))
  }

  expect seen.size == 3
}
