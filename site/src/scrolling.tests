import test_tabs { BrowserTab, css, wait }
import ./helpers { Screen, desktop, looked_at, open_bout, wait_for_marks }
import ./rules/bout { Bout }
import ./rules/samples { bumper_bout, skates_until_dusk }

with test_tabs

fn look_on_desktop(
  bout: Bout = skates_until_dusk(:windfall, 'D'),
  height: Int = 800,
) -> BrowserTab {
  tab = open_bout(bout, screen: Screen { ..desktop, height })
  tab.click("Look back")
  tab
}

// Whether all of a throw and its mark show in the list, counting from 1.
fn is_listed_in_view(tab: BrowserTab, number: Int) -> Bool {
  (list, panel) = (tab.bounding_box(css(".diary")), tab.bounding_box(css(".panel")))
  row = ".diary li:nth-last-child({number}) button"
  [tab.bounding_box(css(row)), tab.bounding_box(css("{row} .mark"))].all(box => {
    box.y >= list.y and box.y + box.height <= min(list.y + list.height, panel.y + panel.height)
  })
}

test "each of twenty throws is in view as it's stepped to, either way, and Next never moves" {
  set_time_limit(120s)
  tab = look_on_desktop()
  next = tab.bounding_box("Next")
  _ = wait_for_marks(tab)
  for number in 1..=20 {
    expect looked_at(tab) == "Throw {number} of 20" and is_listed_in_view(tab, number)
    expect tab.bounding_box("Next") == next
    if number < 20 { tab.click("Next") }
  }

  for number in reverse 1..20 {
    tab.press("left")
    expect is_listed_in_view(tab, number) and tab.bounding_box("Next") == next
  }

  // Back in the game, the list shows the latest throws.
  tab.click("Done")
  expect tab.bounding_box(css(".diary li:first-child")).y == tab.bounding_box(css(".diary")).y
}

// In a test, each mark takes 10 ms.
test "a throw stays in view as the marks arrive" {
  set_time_limit(120s)
  tab = look_on_desktop()
  number = each(1, 10)
  for _ in 1..number { tab.press("right") }
  expect helpers.mark_shown(tab) == "Thinking…"
  while helpers.marks_listed(tab).has("Thinking…") {
    expect is_listed_in_view(tab, number)
    wait(10ms)
  }

  expect is_listed_in_view(tab, number)
}

test "marks that arrive don't pull back a list that I've scrolled" {
  set_time_limit(120s)
  tab = look_on_desktop()
  tab.scroll_by(css(".diary"), 0.0, -5000.0)
  expect helpers.marks_listed(tab).has("Thinking…")
  _ = wait_for_marks(tab)
  expect is_listed_in_view(tab, 20)
  tab.press("right")
  expect is_listed_in_view(tab, 2)
}

test "a throw stays in view when the list has less room" {
  set_time_limit(120s)
  tab = look_on_desktop(bumper_bout())
  _ = wait_for_marks(tab)
  tab.click("Show better throw")
  expect is_listed_in_view(tab, 1)
  tab.resize(1280, 760)
  expect is_listed_in_view(tab, 1)
}

test "in a window that's too short for the list, stepping still doesn't move Next" {
  set_time_limit(120s)
  tab = look_on_desktop(height: 560)
  next = tab.bounding_box("Next")
  for _ in 0..3 { tab.press("right") }
  expect tab.bounding_box("Next") == next and next.y > tab.bounding_box(css(".panel")).y
}
