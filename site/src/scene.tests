import test_tabs { BrowserTab, css, wait }
import ./helpers { first_loads, fork, headline, loads, open_game, pick, story, throw }
import ./picture/tags

with test_tabs

test "pointing at a fork shows the cascade, and changes nothing" {
  tab = open_game()
  pick(tab, "clog")
  tab.hover(fork('G'))
  expect story(tab)
    == ["Red’s clog lands on G. Branch G dips, then B. Red gets back a clog and a sneaker."]
  expect tab.texts(css(".change")) == ["load 4 dips", "→ 6", "load 6 dips", "→ 0"]
  expect tab.count(css(".drop")) == 3 and tab.count(css(".ghost-shoe")) == 3
  expect loads(tab) == first_loads
  tab.hover(css("h1"))
  expect story(tab).is_empty() and tab.count(css(".change")) == 0
}

test "a throw that spills nothing shows the loads that it would add" {
  tab = open_game()
  tab.hover(fork('C'))
  expect story(tab) == ["Red’s flip-flop lands on C. Nothing dips."]
  expect tab.texts(css(".change")) == ["→ 1", "→ 1"]
  expect tab.count(css(".drop")) == 0 and tab.count(css(".ghost-shoe")) == 1
}

fn ringed(tab: BrowserTab) -> Text {
  var letters = ""
  for number in 0..9 {
    if tab.count(css("#fork-{number} .ring-spills")) == 1 { letters.add("{tags.letter(number)}") }
  }

  letters
}

test "the forks where the ready shoe would set off a spill are ringed" {
  tab = open_game()
  expect ringed(tab) == ""
  pick(tab, "clog")
  expect ringed(tab) == "G"
  pick(tab, "skate")
  expect ringed(tab) == "BDEFG"
}

test "the forecast says when a throw wins, and when it would hand over the win" {
  tab = open_game()
  throw(tab, "clog", 'G')
  pick(tab, "skate")
  tab.hover(fork('F'))
  expect story(tab) == [
    "Blue’s skate lands on F. Branch F dips, then A. Blue gets back a sneaker and a skate. Red gets back a sneaker.",
  ]
  expect tab.texts(css(".stakes")) == ["Careful! This throw gives Red the win."]
  throw(tab, "flip-flop", 'D')
  pick(tab, "skate")
  tab.hover(fork('F'))
  expect tab.texts(css(".stakes")) == ["That’s a pair. This throw wins!"]
  expect tab.texts(css(".diary li")) == [
    "Blue’s flip-flop lands on D. Nothing dips.",
    "Red’s clog lands on G. Branch G dips, then B. Red gets back a clog and a sneaker.",
  ]
}

test "a shoe can be picked from the thrower's blanket, and not from the other" {
  tab = open_game()
  tab.click(css("#shoe-2"))
  tab.click(css("#shoe-6"))
  expect tab.texts(css(".hand [aria-pressed=true] span")) == ["skate"]
}

// The fork whose tag is just above a shoe on the screen.
fn fork_above(tab: BrowserTab, shoe: Int) -> Int? {
  box = tab.bounding_box(css("#shoe-{shoe}"))
  tab.bounding_boxes(css(".plate")).find_where(tag => {
    (tag.x + tag.width / 2.0 - box.x - box.width / 2.0).abs() < tag.width / 2.0
      and 0.0 < box.y - tag.y < 2.0 * tag.height
  })
}

test "each shoe is drawn under the fork that holds it" {
  tab = open_game()
  throw(tab, "skate", 'E')
  throw(tab, "flip-flop", 'B')

  // Red's sneakers are on A and B, Blue's flip-flop is on B, and a blue sneaker is on C.
  expect List.filled_by(10, shoe => fork_above(tab, shoe))
    == [none, none, none, 0, 1, 1, none, none, none, 2]
}

test "a forecast draws each ghost where its shoe then comes to rest" {
  tab = open_game()
  pick(tab, "skate")
  tab.hover(fork('E'))

  // The first three ghosts are the skate's and the red sneakers', which stop on A and B.
  ghosts = tab.bounding_boxes(css(".ghost-shoe"))
  throw(tab, "skate", 'E')
  for (ghost, shoe) in [(1, 3), (2, 4)] {
    real = tab.bounding_box(css("#shoe-{shoe}"))
    expect ghosts[ghost].x.is_near(real.x, 1.0) and ghosts[ghost].y.is_near(real.y, 1.0)
  }
}

test "each twig is drawn from its parent's fork to its own" {
  tab = open_game()
  (tags_drawn, boughs) = (tab.bounding_boxes(css(".plate")), tab.bounding_boxes(css(".bark")))
  for (twig, parent) in [(2, 0), (3, 1), (5, 4), (6, 4), (7, 5), (8, 6)] {
    (tip, base, bough) = (tags_drawn[twig], tags_drawn[parent], boughs[twig])
    expect tip.y < bough.y < tip.y + tip.height
    expect base.y < bough.y + bough.height < base.y + base.height
  }
}

test "the tags mark what's out of reach, what's full and what's overloaded" {
  tab = open_game()
  expect tab.texts(css(".high .letter")) == ["H", "I"]
  expect tab.texts(css(".full .letter")) == ["I"] and tab.count(css(".over")) == 0
  pick(tab, "clog")
  tab.click(fork('G'))
  wait(1200ms)
  expect tab.texts(css(".over .letter")) == ["G"]
}

test "the first tree has a trunk and nine branches" { expect open_game().count(css(".bark")) == 10 }

test "every shoe is drawn with its weight, and leaves a gap on its blanket when it's away" {
  tab = open_game()
  expect tab.texts(css(".scene .weight")) == ["1", "2", "4", "2", "2", "1", "2", "4", "2", "2"]
  expect tab.count(css(".lace")) == 4 and tab.count(css(".gap")) == 5
}

test "a fork that's out of reach says so, and takes no shoe" {
  tab = open_game()
  expect tab.name_of(fork('H'))
    == "Fork H, growing from F, bears 2 of 3, holds a blue sneaker, out of reach"
  tab.fire_event(fork('H'), "click")
  expect loads(tab) == first_loads and headline(tab) == "Red’s throw"
}
