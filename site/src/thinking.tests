import test_tabs { becomes_true, css }
import ./helpers { diary, open_game, read_hint, story }

data NoWorker {}

NoWorker is Thinker {
  fn advise(self, _bout: Bout, _foresight: Foresight, _seed: Int) -> Thinker.advise { :no_worker }
}

test "hints and rivals work with no worker to be had" with test_tabs, Thinker = NoWorker {} {
  tab = open_game(against: "vs Wren ★★★")
  expect read_hint(tab) == "A sure win in 2 throws:"
  expect story(tab)[0].starts_with("Your skate lands on F.")
  tab.click(css(".fork[aria-current=true]"))
  expect becomes_true(30s, () => diary(tab).size == 2)
  expect diary(tab)[0].starts_with("Wren’s")
}
