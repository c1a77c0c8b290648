import test_tabs { css, role }
import ./helpers { choose, headline, loads, open_game, open_orchard, throw }

with test_tabs

test "choosing another tree starts a game there, against the same rival" {
  tab = open_game()
  throw(tab, "clog", 'G')
  choose(tab, "Grandfather Oak")
  expect tab.count(role(:dialog)) == 0 and headline(tab) == "Red’s throw"
  expect loads(tab) == "0/4 4/10 0/3 4/7 2/2 6/10 6/8 3/8 3/6 3/5 4/8 0/4 2/5 2/4 0/3"
  expect tab.texts(css(".goal")) == [
    "Overload branches to get both your sneakers or wellies down first. A sure win takes 4 throws.",
  ]
}

test "choosing the tree that's being played keeps the game" {
  tab = open_game()
  throw(tab, "flip-flop", 'A')
  choose(tab, "Windfall")
  expect headline(tab) == "Blue’s throw"
}

test "a wild tree is new each time, even after a reload" {
  tab = open_game()
  var seen = Set<Text>()
  for visit in 0..8 {
    if visit == 4 { tab.reload() }
    choose(tab, "A wild tree")
    seen.add(loads(tab))
  }

  // There are more of these than there are species.
  expect seen.size == 8
}

test "no wild tree's first hint is bleak, whoever the rival is" {
  set_time_limit(120s)
  tab = open_game(against: each("vs a friend", "vs Wren ★★★"))
  for _ in 0..8 {
    choose(tab, "A wild tree")
    expect not helpers.read_hint(tab).starts_with("Bleak")
  }
}

test "the orchard says how many throws each puzzle takes" {
  tab = open_game()
  open_orchard(tab)
  expect tab.texts(css(".plot small"))[..9]
    == [2, 2, 2, 3, 3, 3, 3, 4, 4].map(par => "Win in {par}")
}
