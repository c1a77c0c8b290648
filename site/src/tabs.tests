// Several tabs of one browser, each with a game of its own.
import random
import test_tabs { BrowserTab, css, open_tab }
import ./helpers { choose, diary, fork, loads, open_game, reload, throw, wait_for_calm, way_back }

with test_tabs

fn new_tab() -> BrowserTab {
  tab = open_tab("/")
  tab.set_frame_rate(10)
  tab
}

test "each tab reloads to its own game, and a new one has the latest to change" {
  first = open_game()
  throw(first, "flip-flop", 'A')
  second = new_tab()
  expect diary(second) == ["Red’s flip-flop lands on A. Nothing dips."]
  choose(second, "Blossom Time")
  for tab in [second, first] { reload(tab) }
  expect first.is_visible("1. Windfall")
  expect diary(first) == ["Red’s flip-flop lands on A. Nothing dips."]
  third = new_tab()
  for tab in [second, third] {
    expect tab.is_visible("2. Blossom Time") and diary(tab).is_empty()
  }

  expect [first, second, third].map(tab => tab.is_visible(way_back)) == [false, true, false]
}

test "a tab that has never been touched reloads to its own game too" {
  idle = new_tab()
  throw(open_game(), "flip-flop", 'A')
  reload(idle)
  expect idle.value("Rival") == "pip" and diary(idle).is_empty()
}

// A game, as a player can tell it from any other.
data Seen { title: Text, rival: Text, loads: Text, throws: List<Text> }

fn seen(tab: BrowserTab) -> Seen {
  Seen {
    title: tab.texts(css(".choices button"))[0],
    rival: tab.value("Rival"),
    loads: loads(tab),
    throws: diary(tab),
  }
}

// A tab, and what it should have.
data Player { tab: BrowserTab, game: Seen }

type Step = throw | undo | start_over | new_tree | reload | reopen

// A throw is likelier than the rest, so that games get somewhere.
const steps: List<Step> = [:throw, :throw, :throw] + Step.all

test "whatever three tabs do, each keeps its own game, and a new one has the latest to change" {
  set_time_limit(120s)
  var rng = random.new(each(0..4))
  var latest = seen(open_game())
  var players = List.filled_by(3, _ => Player { tab: new_tab(), game: latest })
  for _ in 0..50 {
    edit player = players[rng.below(players.size)]
    (tab, step) = (player.tab, steps[rng.below(steps.size)])
    match step {
      :throw => if tab.is_enabled("Hint") {
        helpers.pick(tab, helpers.hand(tab).last() else panic("the thrower has a shoe"))
        tab.click(fork(u8(Int('A') + rng.below(7))))
      }
      :undo => tab.press("u")
      :start_over => if tab.is_enabled("Start over") { tab.click("Start over") }
      :new_tree => choose(tab, ["Windfall", "Blossom Time", "A wild tree"][rng.below(3)])
      :reload => reload(tab)
      :reopen => {
        tab.close()
        player = Player { tab: new_tab(), game: latest }
      }
    }

    wait_for_calm(player.tab)
    if step is not (:reload | :reopen) and seen(tab) != player.game {
      latest = seen(tab)
      player.game = latest
    }

    for other in players { expect seen(other.tab) == other.game }
  }
}

test "a game and stars that were saved before tabs had their own still open" {
  tab = test_tabs.open_blank_tab()
  tab.store(:local, "trophies", `{"won":[{"puzzle":"windfall","rival":"mo"}]}`)
  tab.store(
    :local,
    "bout",
    `{"site":{"wild":{"species":"maple","pair_count":2,"seed":639470}},"rival":null,"throws":[{"shoe":0,"fork":0}]}`,
  )
  tab.visit("/")
  expect seen(tab) == Seen {
    title: "A wild maple",
    rival: "friend",
    loads: "1/8 2/5 0/6 2/3 0/4 3/5 15/19 5/6 0/2 8/10 2/3 3/5 2/2",
    throws: ["Red’s flip-flop lands on A. Nothing dips."],
  }

  helpers.open_orchard(tab)
  expect tab.texts(css(".stars"))[0] == "★★☆"
}
