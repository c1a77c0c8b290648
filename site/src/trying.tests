// Trying again from a throw that's looked back at.
import test_tabs { BrowserTab }
import ./helpers {
  choose, choose_throw, diary, headline, look_at, looked_at, offer_button, open_page, reload, throw,
  windfall_stars,
}
import ./rules/samples { bout_with_missed_turn, bumper_bout, loss_to_wren }

with test_tabs

fn try_from(tab: BrowserTab, number: Int) {
  choose_throw(tab, number)
  tab.click("Try from here")
}

fn expect_whole_bumper_game(tab: BrowserTab) {
  expect tab.is_visible("6. Bumper Crop") and tab.value("Rival") == "friend"
  expect headline(tab) == "Red wins!" and diary(tab).size == 7 and not tab.is_visible(offer_button)
}

test "the whole game stays on offer through a reload, another try, Undo and a new game" {
  tab = look_at(bumper_bout())
  try_from(tab, 4)
  for _ in 0..2 {
    expect headline(tab) == "Blue’s throw" and tab.is_visible("Round 2 of 10")
    expect diary(tab).size == 3 and tab.is_visible(offer_button)
    reload(tab)
  }

  tab.click("Look back")
  expect looked_at(tab) == "Throw 1 of 3"
  try_from(tab, 3)
  tab.click("Undo")
  expect diary(tab).size == 1
  match each("tree", "rival", "start") {
    "tree" => choose(tab, "Windfall")
    "rival" => tab.type("Rival", "vs Mo ★★")
    else => tab.click("Start over")
  }

  tab.click(offer_button)
  expect_whole_bumper_game(tab)
}

test "a throw ends the offer, and the next try offers the new game" {
  tab = look_at(bumper_bout())
  try_from(tab, 4)
  throw(tab, "clog", 'C')
  expect not tab.is_visible(offer_button)
  thrown = diary(tab)
  tab.click("Look back")
  try_from(tab, 1)
  tab.click(offer_button)
  expect diary(tab) == thrown
}

test "taking the offer while looking back ends the looking" {
  tab = look_at(bumper_bout())
  try_from(tab, 4)
  tab.click("Look back")
  tab.click(offer_button)
  expect_whole_bumper_game(tab)
}

test "a new tab carries on from the game that was cut back, and offers the whole of it" {
  try_from(look_at(bumper_bout()), 4)
  tab = open_page()
  expect diary(tab).size == 3
  tab.click(offer_button)
  expect_whole_bumper_game(tab)
}

test "against a rival, only your own throws can be tried again, and that can earn stars" {
  tab = look_at(loss_to_wren())
  for number in 1..=4 {
    choose_throw(tab, number)
    expect tab.is_enabled("Try from here") == (number is 1 | 3)
  }

  expect windfall_stars(tab) == "☆☆☆"
  try_from(tab, 1)
  throw(tab, "skate", 'F')
  helpers.win_by_hints(tab)
  expect diary(tab).size == 3 and windfall_stars(tab) == "★★★"
}

test "a try from after a missed turn has the right child and round" {
  tab = look_at(bout_with_missed_turn())
  try_from(tab, 7)
  expect headline(tab) == "Blue’s throw" and tab.is_visible("Round 4 of 10")
  expect diary(tab).size == 6
}
