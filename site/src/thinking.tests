import test_tabs { becomes_true, css, wait }
import ./helpers {
  choose, diary, look_at, looked_at, mark_shown, marks_listed, open_game, read_hint, story, throw,
  wait_for_marks,
}
import ./rules/samples { bumper_bout, loss_to_wren, skates_until_dusk }

data NoWorker {}

NoWorker is Thinker {
  fn advise(self, _bout: Bout, _foresight: Foresight, _seed: Int) -> Thinker.advise { :no_worker }
  fn judge(self, _bout: Bout, _place: Size) -> Thinker.judge { :no_worker }
}

test "hints and rivals work with no worker to be had" with test_tabs, Thinker = NoWorker {} {
  tab = open_game(against: "vs Wren ★★★")
  expect read_hint(tab) == "A sure win in 2 throws:"
  expect story(tab)[0].starts_with("Your skate lands on F.")
  tab.click(css(".fork[aria-current=true]"))
  expect becomes_true(30s, () => diary(tab).size == 2)
  expect diary(tab)[0].starts_with("Wren’s")
}

test "marks are the same with no worker, and give way to stepping"
    with test_tabs, Thinker = NoWorker {} {
  tab = look_at(loss_to_wren())
  for pause in [50ms, 900ms, 900ms] {
    wait(pause)
    tab.press("right")
  }

  expect looked_at(tab) == "Throw 4 of 4" and marks_listed(tab).all(mark => mark == "Thinking…")
  expect wait_for_marks(tab)
    == ["Missed a win in 2, and walked into a loss", "Sure win in 2", "No way out", "Wins"]
}

// In a test, each search in a worker takes 10 ms.
test "marks arrive earliest first, and stay with their throws" with test_tabs {
  set_time_limit(120s)
  tab = look_at(bumper_bout())
  tab.click("Next")
  wait(15ms)
  expect marks_listed(tab) == ["Missed a win in 3"] + List.filled(6, Text("Thinking…"))
  expect mark_shown(tab) == "Thinking…"
  wait(10ms)
  expect mark_shown(tab) == "Safe for now"

  // The fourth throw, a slip, is being judged as the game changes to have another in its place.
  wait(10ms)
  tab.click("Done")
  for _ in 0..4 { tab.click("Undo") }
  throw(tab, "clog", 'C')
  tab.click("Look back")
  expect wait_for_marks(tab)
    == ["Missed a win in 3", "Safe for now", "Safe for now", "Safe for now"]
}

test "stepping doesn't wait, and a late mark never reaches another game" with test_tabs {
  tab = look_at(skates_until_dusk(:grandfather, 'C'))
  for _ in 0..19 { tab.click("Next") }
  tab.fire_event("Next", "click")
  expect looked_at(tab) == "Throw 20 of 20" and mark_shown(tab) == "Thinking…"
  wait(each(0ms, 15ms))
  choose(tab, "Windfall")
  throw(tab, "skate", 'F')
  tab.click("Look back")
  always(
    () => tab.texts(css(".mark")).all(mark => mark == "Thinking…" or mark == "Sure win in 2"),
    () => wait(1s),
  )
  expect tab.texts(css(".mark")) == ["Sure win in 2", "Sure win in 2"]
}

test "a hint that's still being searched for is dropped" with test_tabs {
  tab = open_game()
  throw(tab, "skate", 'G')
  tab.click("Hint")
  tab.click("Look back")
  wait(1s)
  expect tab.is_focused("Next")
  tab.click("Done")
  wait(1s)
  expect tab.count(css(".advice")) == 0 and story(tab).is_empty()
}
