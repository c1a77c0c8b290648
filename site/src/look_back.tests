import test_tabs { css }
import ./helpers { choose_throw, diary, look_at, mark_shown, marks_listed, wait_for_marks }
import ./rules/samples { bout_with_missed_turn, bumper_bout, loss_to_wren, skates_until_dusk }

with test_tabs

test "each throw has its mark, in the list and when it's looked at, until Done" {
  set_time_limit(120s)
  tab = look_at(bumper_bout())
  expected: List<Text> = [
    "Missed a win in 3", "Safe for now", "Safe for now", "Walked into a loss", "Sure win in 2",
    "No way out", "Wins",
  ]
  expect wait_for_marks(tab) == expected
  for mark in expected {
    expect mark_shown(tab) == mark
    tab.press("right")
  }

  // A slip has a sign as well as a color.
  expect tab.texts(css(".diary .mark:has([aria-label=Slip])")) == [expected[3], expected[0]]
  tab.click("Done")
  expect diary(tab).size == 7 and tab.count(css(".mark")) == 0
}

test "a rival's throws are marked too" {
  expect wait_for_marks(look_at(loss_to_wren()))
    == ["Missed a win in 2, and walked into a loss", "Sure win in 2", "No way out", "Wins"]
}

test "all twenty throws of a draw are marked" {
  listed = wait_for_marks(look_at(skates_until_dusk(:windfall, 'D')))
  expect listed[..17].all(mark => mark == "Missed a win in 2, and walked into a loss")
  expect listed[17..] == ["Missed a win in 2", "Safe for now", "Draws"]
}

test "a missed turn isn't a throw to look at" {
  expect wait_for_marks(look_at(bout_with_missed_turn()))[5..] == ["Sure win in 2", "Wins"]
}
