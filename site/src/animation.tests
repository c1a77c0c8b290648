// Showing a throw and its cascade.
import test_tabs { css, wait }
import ./helpers { choose, first_loads, fork, headline, loads, open_game, pick, throw }

with test_tabs

test "a cascade is shown one spill at a time, with the loads as they are at each" {
  tab = open_game()
  pick(tab, "clog")
  tab.click(fork('G'))
  var seen: List<Text> = [loads(tab)]
  for _ in 0..50 {
    wait(100ms)
    if seen.last() != loads(tab) { seen.push(loads(tab)) }
  }

  expect seen == [
    first_loads,
    "0/7 0/3 0/4 0/2 10/11 4/6 6/5 2/3 2/2",
    "0/7 4/3 0/4 0/2 6/11 4/6 0/5 2/3 0/2",
    "0/7 0/3 0/4 0/2 6/11 4/6 0/5 2/3 0/2",
  ]
}

test "with reduced motion, a thrown shoe goes straight to its fork" {
  tab = open_game()
  tab.set_reduced_motion(true)
  in_hand = tab.bounding_box(css("#shoe-0"))
  tab.click(fork('A'))
  wait(300ms)
  early = tab.bounding_box(css("#shoe-0"))
  wait(200ms)
  expect early != in_hand and tab.bounding_box(css("#shoe-0")) == early
}

test "clicks do nothing while a shoe is in the air" {
  tab = open_game()
  tab.double_click(fork('A'))
  wait(300ms)
  tab.fire_event(fork('B'), "click")
  wait(5s)
  expect loads(tab) == "1/7 0/3 0/4 0/2 8/11 4/6 4/5 2/3 2/2"
}

test "starting over in the middle of a cascade leaves nothing of it" {
  tab = open_game()
  pick(tab, "clog")
  tab.click(fork('G'))
  wait(2s)
  tab.click("Start over")
  wait(5s)
  expect loads(tab) == first_loads and headline(tab) == "Red’s throw"
}

test "leaves that a large tree was shedding don't follow to a small one" {
  tab = open_game()
  choose(tab, "Grandfather Oak")
  throw(tab, "skate", 'J')
  expect tab.count(css(".loose-leaf")) > 0
  choose(tab, "Windfall")
  expect loads(tab) == first_loads and tab.count(css(".loose-leaf")) == 0
}
