// A rival's turn.
import test_tabs { becomes_true, css, wait }
import ./helpers {
  choose, diary, first_loads, hand, headline, loads, open_game, throw, wait_for_reply,
}

with test_tabs

test "no rival sets off the cascade that would complete your pair" {
  tab = open_game(against: each("vs Pip ★", "vs Mo ★★", "vs Wren ★★★"))
  throw(tab, "clog", 'G')
  expect diary(tab)
    == ["Your clog lands on G. Branch G dips, then B. You get back a clog and a sneaker."]
  wait_for_reply(tab)
  expect headline(tab) == "Your throw"
}

test "a rival takes the win that you leave open" {
  tab = open_game(against: "vs Pip ★")

  // This drops one blue sneaker to the ground, and the other onto C, where the skate can fetch it.
  throw(tab, "skate", 'E')
  wait_for_reply(tab)
  expect headline(tab) == "Pip wins!"
}

test "Mo starts on a win that's two throws away" {
  tab = open_game(against: "vs Mo ★★")
  throw(tab, "clog", 'B')
  wait_for_reply(tab)
  expect diary(tab)[0].starts_with("Mo’s skate lands on E.")
}

test "Wren starts on a win that's three throws away, which Pip wouldn't see" {
  tab = open_game(against: "vs Wren ★★★")
  choose(tab, "Leaning Thorn")
  throw(tab, "flip-flop", 'A')
  expect becomes_true(20s, () => tab.count(css(".diary li")) == 2)
  expect tab.texts(css(".diary li"))[0].starts_with("Wren’s skate lands on F.")
}

test "Wren guards against a loss that's three throws away" {
  tab = open_game(against: "vs Wren ★★★")
  choose(tab, "Bumper Crop")
  throw(tab, "flip-flop", 'B')
  wait_for_reply(tab)

  // Twelve throws are safe for two rounds, and the best-looking of those lose in the third.
  safe = [
    "flip-flop lands on A",
    "clog lands on A",
    "clog lands on C",
    "skate lands on A",
    "skate lands on C",
  ]
  expect safe.any(reply => diary(tab)[0].starts_with("Wren’s {reply}."))
}

test "Pip and Mo don't see as far as Wren, and don't always reply alike" {
  set_time_limit(120s)
  tab = open_game(against: each("vs Pip ★", "vs Mo ★★"))
  choose(tab, "Leaning Thorn")

  // Only one reply makes sure of a win in three throws, and Wren would make it every time.
  var replies = Set<Text>()
  for _ in 0..3 {
    throw(tab, "flip-flop", 'A')
    wait_for_reply(tab)
    replies.add(diary(tab)[0])
    tab.click("Start over")
  }

  expect replies.size > 1
}

test "you can't throw for the rival" {
  tab = open_game(against: "vs Mo ★★")
  throw(tab, "flip-flop", 'A')
  expect tab.is_visible("Mo is sizing up the tree…") and tab.is_disabled("skate, weighs 4")
  tab.fire_event(helpers.fork('B'), "click")
  expect tab.attribute(css(".scene"), "aria-busy") == "false"
}

test "a rival who is sent away while thinking never throws" {
  tab = open_game(against: "vs Mo ★★")
  throw(tab, "flip-flop", 'A')
  wait(each(0ms, 700ms, 1400ms))
  tab.type("Rival", "vs a friend")
  wait(10s)
  expect loads(tab) == first_loads and hand(tab) == ["flip-flop", "clog", "skate"]
  expect headline(tab) == "Red’s throw"
}
