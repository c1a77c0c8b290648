// Several tabs of one browser, each with a game of its own.
import test_tabs { BrowserTab, open_tab }
import ./helpers { choose, diary, open_game, reload, throw }

with test_tabs

fn new_tab() -> BrowserTab {
  tab = open_tab("/")
  tab.set_frame_rate(10)
  tab
}

test "each tab reloads to its own game, and a new one has the latest to change" {
  first = open_game()
  throw(first, "flip-flop", 'A')
  second = new_tab()
  expect diary(second) == ["Red’s flip-flop lands on A. Nothing dips."]
  choose(second, "Blossom Time")
  for tab in [second, first] { reload(tab) }
  expect first.is_visible("1. Windfall")
  expect diary(first) == ["Red’s flip-flop lands on A. Nothing dips."]
  for tab in [second, new_tab()] {
    expect tab.is_visible("2. Blossom Time") and diary(tab).is_empty()
  }
}

test "a tab that has never been touched reloads to its own game too" {
  idle = new_tab()
  throw(open_game(), "flip-flop", 'A')
  reload(idle)
  expect idle.value("Rival") == "pip" and diary(idle).is_empty()
}
