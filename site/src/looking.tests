import test_tabs { BrowserTab, css, wait }
import ./helpers {
  choose, choose_throw, diary, forecast, fork, headline, look_at, looked_at, offer_button,
  open_bout, open_game, open_page, pick, reload, story, tag, wait_for_calm,
}
import ./picture/tags
import ./rules/bout { Bout }
import ./rules/samples { bout_of, bumper_bout, loss_to_wren }

with test_tabs

test "looking back steps through a finished game, stops at its ends, and returns to it" {
  tab = look_at(bumper_bout())
  expect looked_at(tab) == "Throw 1 of 7" and tag(tab, 'A') == "3/7" and tag(tab, 'E') == "15/19"
  tab.fire_event("Previous", "click")
  expect looked_at(tab) == "Throw 1 of 7" and tab.is_disabled("Previous")
  for _ in 0..3 { tab.click("Next") }
  expect looked_at(tab) == "Throw 4 of 7" and tag(tab, 'A') == "7/7" and tag(tab, 'E') == "10/19"
  expect story(tab)[0].starts_with("Blue’s skate lands on E.")
  tab.click("Previous")
  expect tab.texts(css(".diary [aria-current=true]"))[0].starts_with("Red’s clog lands on F.")
  choose_throw(tab, 7)
  tab.fire_event("Next", "click")
  expect looked_at(tab) == "Throw 7 of 7" and tab.is_disabled("Next")
  tab.click("Done")
  expect headline(tab) == "Red wins!" and diary(tab).size == 7 and tab.is_focused("Look back")
}

test "each throw is shown just as it was when it was aimed" {
  set_time_limit(120s)
  tab = open_bout(Bout { ..bumper_bout(), throws: [] })
  var aimed = List<List<Text>>()
  for turn in bumper_bout().replay().0 {
    target = fork(tags.letter(turn.throw.fork))
    pick(tab, turn.game.shoes[turn.throw.shoe].kind.label)
    tab.hover(target)
    aimed.push(forecast(tab))
    tab.click(target)
    wait_for_calm(tab)
  }

  tab.click("Look back")
  for seen in aimed {
    tab.hover(fork('B'))
    expect forecast(tab) == seen
    tab.press("right")
  }
}

test "the arrow keys step, unless the list of rivals has the focus, where Escape still works" {
  tab = look_at(bumper_bout())
  for key in ["left", "right", "right", "right", "left"] { tab.press(key) }
  expect looked_at(tab) == "Throw 3 of 7"
  tab.key_down("left")
  tab.key_repeat("left")
  tab.key_up("left")
  expect looked_at(tab) == "Throw 2 of 7"

  // Right has no rival to go on to from a friend.
  tab.press_in("Rival", "right")
  expect looked_at(tab) == "Throw 2 of 7"
  tab.press("escape")
  tab.press_in("Look back", "right")
  expect headline(tab) == "Red wins!"
}

test "How to play says how far a mark sees, and Escape there closes only that" {
  tab = look_at(bumper_bout())
  tab.click("How to play")
  expect tab.has_text(css("dialog"), "A mark sees no further than a hint")
  for key in ["right", "escape"] { tab.press(key) }
  expect tab.count(css("dialog")) == 0 and looked_at(tab) == "Throw 1 of 7"
}

test "looking back waits for a throw, for its cascade and for a rival's reply" {
  tab = open_game(against: "vs Mo ★★")
  expect tab.is_disabled("Look back")
  pick(tab, "skate")
  tab.click(fork('G'))
  while not tab.is_enabled("Hint") {
    expect tab.is_disabled("Look back")
    wait(100ms)
  }

  tab.click("Look back")
  expect looked_at(tab) == "Throw 1 of 2"
}

test "a rival doesn't throw while its throws are looked at" {
  tab = look_at(loss_to_wren())
  for number in [2, 4] {
    choose_throw(tab, number)
    wait(10s)
    expect looked_at(tab) == "Throw {number} of 4" and helpers.is_calm(tab)
  }

  expect diary(tab).size == 4
}

fn look_at_one_throw() -> BrowserTab {
  tab = open_game()
  expect tab.is_disabled("Look back")
  pick(tab, "skate")
  tab.click(fork('G'))
  expect tab.is_disabled("Look back")
  wait_for_calm(tab)
  tab.click("Look back")
  tab
}

test "no throw, hint or undo gets through, and Escape or a reload shows the game as it was" {
  tab = look_at_one_throw()
  expect helpers.wait_for_marks(tab) == ["Sure win in 3"] and tab.count(css(".slip")) == 0
  before = (tab.screen(), forecast(tab))
  expect looked_at(tab) == "Throw 1 of 1" and tab.is_disabled("Hint") and tab.is_disabled("Undo")
  for letter in "AG".chars {
    for _ in 0..2 { tab.fire_event(fork(letter), "click") }
    for key in ["enter", "space", "s", "h", "u"] { tab.press_in(fork(letter), key) }
  }

  wait(5s)
  expect (tab.screen(), forecast(tab)) == before
  if each(true, false) { tab.press("escape") } else { reload(tab) }
  expect headline(tab) == "Blue’s throw" and diary(tab).size == 1
  expect tab.texts(css(".load"))[6] == "0/5" and story(tab).is_empty()
  expect tab.texts(css(".hand [aria-pressed=true] span")) == ["flip-flop"]
}

test "looking back saves nothing, so a new tab still has another tab's game" {
  tab = open_bout(bout_of(:windfall, [(:skate, 'G')]))
  choose(open_page(), "Blossom Time")
  seat = tab.stored(:session, "seat")
  tab.click("Look back")
  for key in ["right", "left", "s", "h", "u", "escape"] { tab.press(key) }
  expect open_page().is_visible("2. Blossom Time")
  expect seat is not none and tab.stored(:session, "seat") == seat
}

type Leaving = start_over | new_tree | new_rival

test "a new game ends the looking, and offers the whole game back unless it's over" {
  is_over = each(true, false)
  tab = look_at(if is_over { loss_to_wren() } else { bout_of(:windfall, [(:skate, 'G')]) })
  match each(Leaving.all) {
    :start_over => tab.click("Start over")
    :new_tree => choose(tab, "Blossom Time")
    :new_rival => tab.type("Rival", "vs Mo ★★")
  }

  expect looked_at(tab) == "" and diary(tab).is_empty() and tab.is_enabled("Hint")
  expect tab.is_visible(offer_button) == not is_over
  if not is_over {
    tab.click(offer_button)
    expect headline(tab) == "Blue’s throw" and diary(tab).size == 1
  }
}
