// Whole games.
import test_tabs
import ./helpers { diary, first_loads, fork, hand, headline, loads, open_game, pick, tag, throw }

with test_tabs

test "a thrown shoe bears on every branch down to the trunk, and the turn passes" {
  tab = open_game()
  expect loads(tab) == first_loads and headline(tab) == "Red’s throw"
  throw(tab, "clog", 'F')
  expect loads(tab) == "0/7 0/3 0/4 0/2 10/11 6/6 4/5 2/3 2/2"
  expect headline(tab) == "Blue’s throw" and tab.is_visible("Round 1 of 10")
  throw(tab, "skate", 'C')
  expect loads(tab) == "4/7 0/3 4/4 0/2 10/11 6/6 4/5 2/3 2/2"
  expect hand(tab) == ["flip-flop", "skate"] and tab.is_visible("Round 2 of 10")
}

test "two cascades bring down a pair, and win" {
  tab = open_game()
  throw(tab, "clog", 'G')
  expect loads(tab) == "0/7 0/3 0/4 0/2 6/11 4/6 0/5 2/3 0/2"
  throw(tab, "flip-flop", 'D')
  expect hand(tab) == ["flip-flop", "clog", "skate", "sneaker"]
  throw(tab, "skate", 'F')
  expect headline(tab) == "Red wins!" and hand(tab).is_empty()
  tab.click("Start over")
  expect loads(tab) == first_loads
}

test "the example game in README.md goes just as it's shown" {
  tab = open_game()
  expect tab.is_visible("1. Windfall") and tag(tab, 'G') == "4/5"
  for letter in "GF".chars {
    expect tab.name_of(fork(letter)).contains("holds a red sneaker")
  }

  throw(tab, "clog", 'G')
  throw(tab, "flip-flop", 'D')
  expect diary(tab) == [
    "Blue’s flip-flop lands on D. Nothing dips.",
    "Red’s clog lands on G. Branch G dips, then B. Red gets back a clog and a sneaker.",
  ]
  pick(tab, "skate")
  tab.hover(fork('F'))
  expect tab.is_visible("That’s a pair. This throw wins!")
  throw(tab, "skate", 'F')
  expect diary(tab)[0].contains("Branch F dips, then A. Red gets back a sneaker")
  expect headline(tab) == "Red wins!"
}

test "nothing that a person might do at random breaks it" {
  set_time_limit(120s)
  open_game(against: "vs Pip ★").run_random_steps(60)
}
