import test_tabs { css, open_tab, role, wait }
import ./keys
import ./helpers { first_loads, fork, hand, headline, loads, open_game, pick, reload, throw }

with test_tabs

test "the first tree has a trunk and nine branches" { expect open_game().count(css(".bark")) == 10 }

test "every shoe is drawn with its weight, and leaves a gap on its blanket when it's away" {
  tab = open_game()
  expect tab.texts(css(".scene .weight")) == ["1", "2", "4", "2", "2", "1", "2", "4", "2", "2"]
  expect tab.count(css(".lace")) == 4 and tab.count(css(".gap")) == 5
}

test "a thrown shoe bears on every branch down to the trunk, and the turn passes" {
  tab = open_game()
  expect loads(tab) == first_loads and headline(tab) == "Red’s throw"
  throw(tab, "clog", 'F')
  expect loads(tab) == "0/7 0/3 0/4 0/2 10/11 6/6 4/5 2/3 2/2"
  expect headline(tab) == "Blue’s throw" and tab.is_visible("Round 1 of 10")
  throw(tab, "skate", 'C')
  expect loads(tab) == "4/7 0/3 4/4 0/2 10/11 6/6 4/5 2/3 2/2"
  expect hand(tab) == ["flip-flop", "skate"] and tab.is_visible("Round 2 of 10")
}

test "two cascades bring down a pair, and win" {
  tab = open_game()
  throw(tab, "clog", 'G')
  expect loads(tab) == "0/7 0/3 0/4 0/2 6/11 4/6 0/5 2/3 0/2"
  throw(tab, "flip-flop", 'D')
  expect hand(tab) == ["flip-flop", "clog", "skate", "sneaker"]
  throw(tab, "skate", 'F')
  expect headline(tab) == "Red wins!" and hand(tab).is_empty()
  tab.click("Start over")
  expect loads(tab) == first_loads
}

test "a fork that's out of reach says so, and takes no shoe" {
  tab = open_game()
  expect tab.name_of(fork('H'))
    == "Fork H, growing from F, bears 2 of 3, holds a blue sneaker, out of reach"
  tab.fire_event(fork('H'), "click")
  expect loads(tab) == first_loads and headline(tab) == "Red’s throw"
}

test "a cascade is shown one spill at a time, with the loads as they are at each" {
  tab = open_game()
  pick(tab, "clog")
  tab.click(fork('G'))
  var seen: List<Text> = [loads(tab)]
  for _ in 0..50 {
    wait(100ms)
    if seen.last() != loads(tab) { seen.push(loads(tab)) }
  }

  expect seen == [
    first_loads,
    "0/7 0/3 0/4 0/2 10/11 4/6 6/5 2/3 2/2",
    "0/7 4/3 0/4 0/2 6/11 4/6 0/5 2/3 0/2",
    "0/7 0/3 0/4 0/2 6/11 4/6 0/5 2/3 0/2",
  ]
}

test "with reduced motion, a thrown shoe goes straight to its fork" {
  tab = open_game()
  tab.set_reduced_motion(true)
  in_hand = tab.bounding_box(css("#shoe-0"))
  tab.click(fork('A'))
  wait(300ms)
  early = tab.bounding_box(css("#shoe-0"))
  wait(200ms)
  expect early != in_hand and tab.bounding_box(css("#shoe-0")) == early
}

test "clicks do nothing while a shoe is in the air" {
  tab = open_game()
  tab.double_click(fork('A'))
  wait(300ms)
  tab.fire_event(fork('B'), "click")
  wait(5s)
  expect loads(tab) == "1/7 0/3 0/4 0/2 8/11 4/6 4/5 2/3 2/2"
}

test "starting over in the middle of a cascade leaves nothing of it" {
  tab = open_game()
  pick(tab, "clog")
  tab.click(fork('G'))
  wait(2s)
  tab.click("Start over")
  wait(5s)
  expect loads(tab) == first_loads and headline(tab) == "Red’s throw"
}

test "the rules open and close, and the keys do nothing behind them" {
  tab = open_game()
  throw(tab, "flip-flop", 'A')
  tab.click("How to play")
  expect tab.has_text(role(:dialog), "The first matching pair on the ground wins.")
  tab.press("u")
  tab.press("escape")
  expect tab.count(role(:dialog)) == 0 and headline(tab) == "Blue’s throw"
}

test "S goes round the shoes, H gives a hint, and U undoes" {
  tab = open_game()
  tab.focus(fork('A'))
  for shoe in ["clog", "skate", "flip-flop"] {
    tab.press("s")
    expect tab.texts(css(".story")) == ["Red’s {shoe} lands on A. Nothing dips."]
  }

  tab.press("h")
  wait(1s)
  expect tab.is_visible("A sure win in 2 throws:")
  throw(tab, "flip-flop", 'A')
  tab.press("u")
  expect loads(tab) == first_loads
}

test "sound stays off after a reload, and a game plays to its end with it on" {
  // This tab has the sound on, as a player's does at first.
  tab = open_tab("/")
  tab.click("Turn sound off")
  reload(tab)
  tab.click("Turn sound on")
  helpers.win_by_hints(tab)
}

test "the page fits a phone, with the whole tree and the shoes to throw in view" {
  tab = open_game()
  tab.resize(each(320, 390), 700)
  expect not tab.overflows_horizontally(css("html"))
  shoes = tab.bounding_box(css(".hand"))
  expect shoes.y + shoes.height <= 700.0
}

test "nothing that a person might do at random breaks it" {
  set_time_limit(120s)
  open_game(against: "vs Pip ★").run_random_steps(60)
}

test "holding Enter doesn't throw for the next child too" {
  tab = open_game()
  tab.focus(fork('A'))
  tab.key_down("enter")
  wait(2s)
  tab.key_repeat("enter")
  wait(2s)
  expect headline(tab) == "Blue’s throw"
}

test "a key that's held down does no more than one press of it" {
  key = each(keys.commands.map(command => Text(command.keys)) + ["enter", "space"])
  tab = open_game()
  for letter in "AB".chars { throw(tab, "flip-flop", letter) }
  tab.focus(fork('C'))
  tab.key_down(key)
  wait(5s)
  after_one_press = tab.screen()
  tab.key_repeat(key)
  wait(5s)
  expect tab.screen() == after_one_press
}
