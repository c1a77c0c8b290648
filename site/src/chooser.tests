import test_tabs { becomes_true, css, role }
import ./helpers {
  choose, first_loads, headline, loads, open_game, open_orchard, open_page, throw, win_by_hints,
}

with test_tabs

test "choosing another tree starts a game there, against the same rival" {
  tab = open_game()
  throw(tab, "clog", 'G')
  choose(tab, "Grandfather Oak")
  expect tab.count(role(:dialog)) == 0 and headline(tab) == "Red’s throw"
  expect loads(tab) == "0/4 4/10 0/3 4/7 2/2 6/10 6/8 3/8 3/6 3/5 4/8 0/4 2/5 2/4 0/3"
  expect tab.texts(css(".goal")) == [
    "Overload branches to get both your sneakers or wellies down first. A sure win takes 4 throws.",
  ]
}

test "choosing the tree that's being played keeps the game" {
  tab = open_game()
  throw(tab, "flip-flop", 'A')
  choose(tab, "Windfall")
  expect headline(tab) == "Blue’s throw"
}

test "a win earns stars that outlast a reload, and leads on to the next tree" {
  tab = open_game(against: "vs Mo ★★")
  win_by_hints(tab)
  expect tab.texts(css(".ending p")) == ["★★", "You walk home in a matching pair."]
  expect tab.is_visible("Try Wren here")
  tab.click("Next tree")
  tab.reload()
  expect tab.is_visible("2. Blossom Time") and tab.value("Rival") == "mo"
  open_orchard(tab)
  expect tab.texts(css(".stars")) == ["★★☆"] + List<Text>.filled(8, "☆☆☆")
}

test "two tabs that win at the same time both keep their stars" {
  set_time_limit(120s)
  (left, right) = (open_game(against: "vs Pip ★"), open_game(against: "vs Mo ★★"))
  choose(right, "Blossom Time")
  for tab in [left, right] { helpers.throw_as_hinted(tab) }
  for tab in [left, right] { win_by_hints(tab) }
  open_orchard(left)
  expect left.texts(css(".stars"))[..3] == ["★☆☆", "★★☆", "☆☆☆"]
}

test "a wild tree is new each time, even after a reload" {
  tab = open_game()
  var seen = Set<Text>()
  for visit in 0..8 {
    if visit == 4 { tab.reload() }
    choose(tab, "A wild tree")
    seen.add(loads(tab))
  }

  // There are more of these than there are species.
  expect seen.size == 8
}

test "no wild tree's first hint is bleak, whoever the rival is" {
  set_time_limit(120s)
  tab = open_game(against: each("vs a friend", "vs Wren ★★★"))
  for _ in 0..8 {
    choose(tab, "A wild tree")
    expect not helpers.read_hint(tab).starts_with("Bleak")
  }
}

test "a game on a wild tree carries on after a reload" {
  tab = open_game()
  choose(tab, "A wild tree")
  throw(tab, "flip-flop", 'A')
  before = loads(tab)
  tab.reload()
  expect loads(tab) == before and before != first_loads and headline(tab) == "Blue’s throw"
}

test "a saved game that's damaged is played as far as it makes sense" {
  tab = open_game()
  throw(tab, "flip-flop", 'A')
  throw(tab, "flip-flop", 'B')
  saved = tab.stored(:local, "bout") else panic("the game wasn't saved")
  damaged = open_page(stored: [(:local, "bout", saved.replace(`"fork":1`, `"fork":99`))])
  throw(damaged, "clog", 'B')
  expect loads(damaged) == "1/7 2/3 0/4 0/2 8/11 4/6 4/5 2/3 2/2"
  expect loads(open_page(stored: [(:local, "bout", "nonsense")])) == first_loads
}

test "the orchard says how many throws each puzzle takes" {
  tab = open_game()
  open_orchard(tab)
  expect tab.texts(css(".plot small"))[..9]
    == [2, 2, 2, 3, 3, 3, 3, 4, 4].map(par => "Win in {par}")
}

test "leaves that a large tree was shedding don't follow to a small one" {
  tab = open_game()
  choose(tab, "Grandfather Oak")
  throw(tab, "skate", 'J')
  expect tab.count(css(".loose-leaf")) > 0
  choose(tab, "Windfall")
  expect loads(tab) == first_loads and tab.count(css(".loose-leaf")) == 0
}

test "Wren starts on a win that's three throws away, which Pip wouldn't see" {
  tab = open_game(against: "vs Wren ★★★")
  choose(tab, "Leaning Thorn")
  throw(tab, "flip-flop", 'A')
  expect becomes_true(20s, () => tab.count(css(".diary li")) == 2)
  expect tab.texts(css(".diary li"))[0].starts_with("Wren’s skate lands on F.")
}
