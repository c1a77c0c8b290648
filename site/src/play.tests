import test_tabs { BrowserTab, becomes_true, css, open_tab, wait }
import ./keys
import ./helpers {
  choose, diary, first_loads, hand, headline, is_over, loads, open_game, open_page, read_hint,
  throw, wait_for_calm,
}

with test_tabs

fn wait_for_reply(tab: BrowserTab) {
  expect becomes_true(30s, () => diary(tab).size % 2 == 0 or is_over(tab))
}

test "a first visit is against Pip, on your throw" {
  tab = open_tab("/")
  expect tab.value("Rival") == "pip" and headline(tab) == "Your throw"
}

test "no rival sets off the cascade that would complete your pair" {
  tab = open_game(against: each("vs Pip ★", "vs Mo ★★", "vs Wren ★★★"))
  throw(tab, "clog", 'G')
  expect diary(tab)
    == ["Your clog lands on G. Branch G dips, then B. You get back a clog and a sneaker."]
  wait_for_reply(tab)
  expect headline(tab) == "Your throw"
}

test "a rival takes the win that you leave open" {
  tab = open_game(against: "vs Pip ★")

  // This drops one blue sneaker to the ground, and the other onto C, where the skate can fetch it.
  throw(tab, "skate", 'E')
  wait_for_reply(tab)
  expect headline(tab) == "Pip wins!"
}

test "Mo starts on a win that's two throws away" {
  tab = open_game(against: "vs Mo ★★")
  throw(tab, "clog", 'B')
  wait_for_reply(tab)
  expect diary(tab)[0].starts_with("Mo’s skate lands on E.")
}

test "Wren guards against a loss that's three throws away" {
  tab = open_game(against: "vs Wren ★★★")
  choose(tab, "Bumper Crop")
  throw(tab, "flip-flop", 'B')
  wait_for_reply(tab)

  // Twelve throws are safe for two rounds, and the best-looking of those lose in the third.
  safe = [
    "flip-flop lands on A",
    "clog lands on A",
    "clog lands on C",
    "skate lands on A",
    "skate lands on C",
  ]
  expect safe.any(reply => diary(tab)[0].starts_with("Wren’s {reply}."))
}

test "Pip and Mo don't see as far as Wren, and don't always reply alike" {
  set_time_limit(120s)
  tab = open_game(against: each("vs Pip ★", "vs Mo ★★"))
  choose(tab, "Leaning Thorn")

  // Only one reply makes sure of a win in three throws, and Wren would make it every time.
  var replies = Set<Text>()
  for _ in 0..3 {
    throw(tab, "flip-flop", 'A')
    wait_for_reply(tab)
    replies.add(diary(tab)[0])
    tab.click("Start over")
  }

  expect replies.size > 1
}

test "you can't throw for the rival" {
  tab = open_game(against: "vs Mo ★★")
  throw(tab, "flip-flop", 'A')
  expect tab.is_visible("Mo is sizing up the tree…") and tab.is_disabled("skate, weighs 4")
  tab.fire_event(helpers.fork('B'), "click")
  expect tab.attribute(css(".scene"), "aria-busy") == "false"
}

test "a rival who is sent away while thinking never throws" {
  tab = open_game(against: "vs Mo ★★")
  throw(tab, "flip-flop", 'A')
  wait(each(0ms, 700ms, 1400ms))
  tab.type("Rival", "vs a friend")
  wait(10s)
  expect loads(tab) == first_loads and hand(tab) == ["flip-flop", "clog", "skate"]
  expect headline(tab) == "Red’s throw"
}

test "following the hints beats Wren in as many throws as they promise" {
  tab = open_game(against: "vs Wren ★★★")
  expect read_hint(tab) == "A sure win in 2 throws:"
  tab.click(css(".fork[aria-current=true]"))
  wait_for_calm(tab)
  wait_for_reply(tab)
  expect read_hint(tab) == "Here’s the one:"
  tab.click(css(".fork[aria-current=true]"))
  wait_for_calm(tab)
  expect headline(tab) == "You win!" and diary(tab).size == 3
}

test "a hint sees a win that's four throws away" {
  tab = open_game()
  choose(tab, "The Thicket")
  expect read_hint(tab) == "A sure win in 4 throws:"
}

test "a hint in a lost game says that it's bleak" {
  tab = open_game()
  throw(tab, "clog", 'G')
  expect read_hint(tab) == "Bleak, but this holds out longest:"
  expect tab.texts(css(".story")) == ["Blue’s skate lands on C. Nothing dips."]
}

test "a hint in a game that can be saved says that it's safe" {
  tab = open_game()
  choose(tab, "Golden Hour")
  throw(tab, "clog", 'A')
  expect read_hint(tab) == "No win in sight, but safe for now:"
  expect tab.texts(css(".story"))[0].starts_with("Blue’s skate lands on J.")
}

test "a hint isn't shown for another shoe, or on a later turn" {
  tab = open_game()
  _ = read_hint(tab)
  helpers.pick(tab, "flip-flop")
  expect tab.count(css(".advice")) == 0
  throw(tab, "flip-flop", 'A')
  tab.click("Hint")
  tab.click("Undo")
  wait(5s)
  expect tab.count(css(".advice")) == 0 and tab.count(css(".fork[aria-current=true]")) == 0
}

test "Undo takes back your throw along with the rival's reply, however far that has got" {
  tab = open_game(against: "vs Mo ★★")
  throw(tab, "clog", 'G')
  wait(each(0ms, 1400ms, 10s))
  tab.click("Undo")
  wait(10s)
  expect loads(tab) == first_loads and headline(tab) == "Your throw" and tab.is_disabled("Undo")
}

test "between friends, Undo takes back one throw, which may still be in the air" {
  tab = open_game()
  throw(tab, "flip-flop", 'A')
  throw(tab, "flip-flop", 'B')
  tab.click(helpers.fork('D'))
  tab.click("Undo")
  wait(5s)
  expect loads(tab) == "1/7 1/3 0/4 0/2 8/11 4/6 4/5 2/3 2/2"
  tab.click("Undo")
  expect loads(tab) == "1/7 0/3 0/4 0/2 8/11 4/6 4/5 2/3 2/2" and headline(tab) == "Blue’s throw"
}

test "after a hint by the keyboard, Enter makes the hinted throw" {
  tab = open_game()
  tab.focus(helpers.fork('A'))
  tab.press("h")
  wait(1s)
  hinted = tab.texts(css(".story"))
  tab.press("enter")
  wait_for_calm(tab)
  expect diary(tab) == hinted
}

test "U in a tab with nothing to undo leaves another tab's game saved" {
  (playing, idle) = (open_game(), open_game())
  throw(playing, "flip-flop", 'A')
  idle.press_in(helpers.fork('A'), "u")
  playing.reload()
  for tab in [playing, open_page()] {
    expect diary(tab) == ["Red’s flip-flop lands on A. Nothing dips."]
  }
}

test "no key or tool that leaves a tab's game as it was replaces the saved one" {
  (playing, idle) = (open_game(), open_game())
  throw(playing, "flip-flop", 'A')
  saved = playing.stored(:local, "bout")
  for command in keys.commands { idle.press_in(helpers.fork('B'), command.keys) }
  for tool in idle.texts(css(".tools button")) {
    if idle.is_enabled(tool) { idle.click(tool) }
  }

  choose(idle, "Windfall")
  wait(5s)
  expect diary(idle).is_empty() and idle.stored(:local, "bout") == saved
}
