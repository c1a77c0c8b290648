import test_tabs { open_tab, wait }
import ./helpers { first_loads, headline, loads, open_game, throw }

with test_tabs

test "a first visit is against Pip, on your throw" {
  tab = open_tab("/")
  expect tab.value("Rival") == "pip" and headline(tab) == "Your throw"
}

test "Undo takes back your throw along with the rival's reply, however far that has got" {
  tab = open_game(against: "vs Mo ★★")
  throw(tab, "clog", 'G')
  wait(each(0ms, 1400ms, 10s))
  tab.click("Undo")
  wait(10s)
  expect loads(tab) == first_loads and headline(tab) == "Your throw" and tab.is_disabled("Undo")
}

test "between friends, Undo takes back one throw, which may still be in the air" {
  tab = open_game()
  throw(tab, "flip-flop", 'A')
  throw(tab, "flip-flop", 'B')
  tab.click(helpers.fork('D'))
  tab.click("Undo")
  wait(5s)
  expect loads(tab) == "1/7 1/3 0/4 0/2 8/11 4/6 4/5 2/3 2/2"
  tab.click("Undo")
  expect loads(tab) == "1/7 0/3 0/4 0/2 8/11 4/6 4/5 2/3 2/2" and headline(tab) == "Blue’s throw"
}
