import test_tabs { css }
import ./helpers { choose_throw, diary, look_at, mark_shown, story, wait_for_marks }
import ./rules/bout { Bout }
import ./rules/samples { bout_with_missed_turn, bumper_bout, loss_to_wren, skates_until_dusk }

with test_tabs

test "each throw has its mark, in the list and when it's looked at, until Done" {
  set_time_limit(120s)
  tab = look_at(bumper_bout())
  expected: List<Text> = [
    "Missed a win in 3", "Safe for now", "Safe for now", "Walked into a loss", "Sure win in 2",
    "No way out", "Wins",
  ]
  expect wait_for_marks(tab) == expected
  for mark in expected {
    expect mark_shown(tab) == mark
    tab.press("right")
  }

  // A slip has a sign as well as a color.
  expect tab.texts(css(".diary .mark:has([aria-label=Slip])")) == [expected[3], expected[0]]
  tab.click("Done")
  expect diary(tab).size == 7 and tab.count(css(".mark")) == 0
}

test "a rival's throws are marked too" {
  expect wait_for_marks(look_at(loss_to_wren()))
    == ["Missed a win in 2, and walked into a loss", "Sure win in 2", "No way out", "Wins"]
}

test "all twenty throws of a draw are marked" {
  listed = wait_for_marks(look_at(skates_until_dusk(:windfall, 'D')))
  expect listed[..17].all(mark => mark == "Missed a win in 2, and walked into a loss")
  expect listed[17..] == ["Missed a win in 2", "Safe for now", "Draws"]
}

test "a missed turn isn't a throw to look at" {
  expect wait_for_marks(look_at(bout_with_missed_turn()))[5..] == ["Sure win in 2", "Wins"]
}

const better = "Show better throw"

test "only a slip has a better throw, which is shown until it's pressed again or left" {
  set_time_limit(120s)
  tab = look_at(bumper_bout())
  expect not tab.is_visible(better)
  _ = wait_for_marks(tab)
  for number in reverse 1..=7 {
    choose_throw(tab, number)
    expect tab.is_visible(better) == (number is 1 | 4)
  }

  made = story(tab)
  tab.click(better)
  expect story(tab)[0].starts_with("Red’s skate lands on G.")
  expect tab.is_visible("The skate at C was the slip. This is better:")

  // Neither of these goes to another throw.
  tab.press("left")
  choose_throw(tab, 1)
  expect tab.attribute(better, "aria-pressed") == "true"
  tab.click(better)
  expect story(tab) == made and tab.count(css(".instead")) == 0
  tab.click(better)
  choose_throw(tab, 4)
  expect story(tab)[0].starts_with("Blue’s skate lands on E.")
  tab.click(better)
  expect story(tab)[0].starts_with("Blue’s clog lands on C.")
  tab.click("Next")
  expect story(tab)[0].starts_with("Red’s skate lands on C.")

  choose_throw(tab, 1)
  tab.click(better)
  tab.click("Done")
  tab.click("Look back")
  expect story(tab) == made
}

test "a better throw is drawn and told just as a hint's is" {
  set_time_limit(120s)
  tab = look_at(Bout { ..bumper_bout(), throws: bumper_bout().throws[..4] })
  _ = wait_for_marks(tab)
  choose_throw(tab, 4)
  tab.click(better)
  shown = helpers.forecast(tab)
  tab.click("Done")
  tab.click("Undo")
  _ = helpers.read_hint(tab)
  expect helpers.forecast(tab) == shown
}
