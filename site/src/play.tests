import test_tabs { BrowserTab, becomes_true, css, open_tab, wait }
import ./helpers { first_loads, hand, headline, loads, open_game, throw }

with test_tabs

fn diary(tab: BrowserTab) -> List<Text> { tab.texts(css(".diary li")) }

fn wait_for_reply(tab: BrowserTab) {
  expect becomes_true(30s, () => diary(tab).size % 2 == 0 or tab.count(css(".round")) == 0)
}

test "a first visit is against Pip, on your throw" {
  tab = open_tab("/")
  expect tab.value("Rival") == "pip" and headline(tab) == "Your throw"
}

test "no rival sets off the cascade that would complete your pair" {
  tab = open_game(against: each("vs Pip ★", "vs Mo ★★", "vs Wren ★★★"))
  throw(tab, "clog", 'G')
  expect diary(tab) == ["Your clog lands on G. G dips, then B. You get back a clog and a sneaker."]
  wait_for_reply(tab)
  expect headline(tab) == "Your throw"
}

test "a rival takes the win that you leave open" {
  tab = open_game(against: "vs Pip ★")

  // This drops one blue sneaker to the ground, and the other onto C, where the skate can fetch it.
  throw(tab, "skate", 'E')
  wait_for_reply(tab)
  expect headline(tab) == "Pip wins!"
}

test "you can't throw for the rival" {
  tab = open_game(against: "vs Mo ★★")
  throw(tab, "flip-flop", 'A')
  expect tab.is_visible("Mo is sizing up the tree…") and tab.is_disabled("skate, weighs 4")
  tab.fire_event(helpers.fork('B'), "click")
  expect tab.attribute(css(".scene"), "aria-busy") == "false"
}

test "a rival who is sent away while thinking never throws" {
  tab = open_game(against: "vs Mo ★★")
  throw(tab, "flip-flop", 'A')
  wait(each(0ms, 700ms, 1400ms))
  tab.type("Rival", "vs a friend")
  wait(10s)
  expect loads(tab) == first_loads and hand(tab) == ["flip-flop", "clog", "skate"]
  expect headline(tab) == "Red’s throw"
}
