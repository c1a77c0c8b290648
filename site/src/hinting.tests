// Asking for a hint.
import test_tabs { css, wait }
import ./helpers {
  choose, diary, headline, open_game, read_hint, throw, wait_for_calm, wait_for_reply,
}

with test_tabs

test "following the hints beats Wren in as many throws as they promise" {
  tab = open_game(against: "vs Wren ★★★")
  expect read_hint(tab) == "A sure win in 2 throws:"
  tab.click(css(".fork[aria-current=true]"))
  wait_for_calm(tab)
  wait_for_reply(tab)
  expect read_hint(tab) == "Here’s the one:"
  tab.click(css(".fork[aria-current=true]"))
  wait_for_calm(tab)
  expect headline(tab) == "You win!" and diary(tab).size == 3
}

test "a hint sees a win that's four throws away" {
  tab = open_game()
  choose(tab, "The Thicket")
  expect read_hint(tab) == "A sure win in 4 throws:"
}

test "a hint in a lost game says that it's bleak" {
  tab = open_game()
  throw(tab, "clog", 'G')
  expect read_hint(tab) == "Bleak, but this holds out longest:"
  expect tab.texts(css(".story")) == ["Blue’s skate lands on C. Nothing dips."]
}

test "a hint in a game that can be saved says that it's safe" {
  tab = open_game()
  choose(tab, "Golden Hour")
  throw(tab, "clog", 'A')
  expect read_hint(tab) == "No win in sight, but safe for now:"
  expect tab.texts(css(".story"))[0].starts_with("Blue’s skate lands on J.")
}

test "a hint isn't shown for another shoe, or on a later turn" {
  tab = open_game()
  _ = read_hint(tab)
  helpers.pick(tab, "flip-flop")
  expect tab.count(css(".advice")) == 0
  throw(tab, "flip-flop", 'A')
  tab.click("Hint")
  tab.click("Undo")
  wait(5s)
  expect tab.count(css(".advice")) == 0 and tab.count(css(".fork[aria-current=true]")) == 0
}

test "after a hint by the keyboard, Enter makes the hinted throw" {
  tab = open_game()
  tab.focus(helpers.fork('A'))
  tab.press("h")
  wait(1s)
  hinted = tab.texts(css(".story"))
  tab.press("enter")
  wait_for_calm(tab)
  expect diary(tab) == hinted
}
