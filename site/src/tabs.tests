// Several tabs of one browser, each with a game of its own.
import random
import test_tabs { BrowserTab, css, wait }
import ./helpers {
  choose, diary, fork, headline, is_over, loads, offer_button, open_game, open_orchard, open_page,
  reload, throw, wait_for_turn, win_by_hints,
}
import ./keys
import ./picture/tags

with test_tabs

test "each tab reloads to its own game, and a new one has the latest to change" {
  first = open_game()
  throw(first, "flip-flop", 'A')
  second = open_page()
  expect diary(second) == ["Red’s flip-flop lands on A. Nothing dips."]
  choose(second, "Blossom Time")
  for tab in [second, first] { reload(tab) }
  expect first.is_visible("1. Windfall")
  expect diary(first) == ["Red’s flip-flop lands on A. Nothing dips."]
  third = open_page()
  for tab in [second, third] {
    expect tab.is_visible("2. Blossom Time") and diary(tab).is_empty()
  }

  expect [first, second, third].map(tab => tab.is_visible(offer_button)) == [false, true, true]
}

test "a tab that has never been touched reloads to its own game too" {
  idle = open_page()
  throw(open_game(), "flip-flop", 'A')
  reload(idle)
  expect idle.value("Rival") == "pip" and diary(idle).is_empty()
}

// Leaves a game unfinished, and goes on to Bumper Crop in a new tab.
fn leave_game_for_bumper(is_by_link: Bool) -> BrowserTab {
  yesterday = open_game()
  throw(yesterday, "flip-flop", 'A')
  yesterday.close()
  tab = open_page(if is_by_link { "/?tree=6" } else { "/" })
  if not is_by_link { choose(tab, "Bumper Crop") }
  tab
}

test "a new tab still offers the game that was replaced in a tab that's closed" {
  leave_game_for_bumper(each(true, false)).close()
  tab = open_page()
  expect tab.is_visible("6. Bumper Crop") and diary(tab).is_empty()
  tab.click(offer_button)
  expect tab.is_visible("1. Windfall") and tab.value("Rival") == "friend"
  expect headline(tab) == "Blue’s throw" and loads(tab).starts_with("1/7 ")
}

test "an offer that a new tab takes up is its own from then on" {
  linked = leave_game_for_bumper(true)
  second = open_page()
  expect linked.is_visible(offer_button) and second.is_visible(offer_button)
  throw(second, "clog", 'A')
  for tab in [second, open_page()] {
    expect tab.is_visible("6. Bumper Crop") and diary(tab).size == 1
    expect not tab.is_visible(offer_button)
  }

  for _ in 0..2 {
    expect diary(linked).is_empty() and linked.is_visible(offer_button)
    reload(linked)
  }
}

// A game, as a player can tell it from any other.
data Seen { title: Text, rival: Text, loads: Text, throws: List<Text> }

fn seen(tab: BrowserTab) -> Seen {
  Seen {
    title: tab.texts(css(".choices button"))[0],
    rival: tab.value("Rival"),
    loads: loads(tab),
    throws: diary(tab),
  }
}

// A tab, with the game that it should have and the one that it should offer.
data Player { tab: BrowserTab, game: Seen, offer: Seen? = none }

type Step =
  | throw
  | undo
  | start_over
  | new_tree
  | new_rival
  | take_offer
  | look
  | try_again
  | reload
  | reopen
  | open_link

// These are likelier than the rest, so that games get somewhere and offers are taken.
const steps: List<Step> = [:throw, :throw, :throw, :throw, :take_offer, :try_again] + Step.all

// Takes a step, and waits for any rival's reply.
fn take_step(tab: BrowserTab, step: Step, edit rng: random.Rng) {
  match step {
    :throw => if not is_over(tab) {
      helpers.pick(tab, helpers.hand(tab).last() else panic("the thrower has a shoe"))
      tab.click(fork(tags.letter(rng.below(7))))
    }
    :undo => tab.press_in(fork('A'), "u")
    :start_over => if tab.is_enabled("Start over") { tab.click("Start over") }
    :new_tree => choose(tab, ["Windfall", "Blossom Time", "A wild tree"][rng.below(3)])
    :new_rival =>
      tab.type("Rival", if tab.value("Rival") == "pip" { "vs a friend" } else { "vs Pip ★" })
    :take_offer => if tab.is_visible(offer_button) { tab.click(offer_button) }
    :look | :try_again => if tab.is_enabled("Look back") {
      tab.click("Look back")
      for _ in 0..rng.below(4) { tab.press("right") }
      for key in ["s", "h", "u"] { tab.press(key) }
      while not tab.is_enabled("Try from here") { tab.press("left") }
      tab.click(if step == :look { "Done" } else { "Try from here" })
    }
    :reload => reload(tab)
    :reopen | :open_link => tab.close()
  }

  if step is not :reopen | :open_link { wait_for_turn(tab) }
}

test "whatever three tabs do, each keeps its own game and its own offer" {
  set_time_limit(240s)
  var rng = random.new(each(0..4))
  var latest = Player { tab: open_game(), game: seen(open_page()) }
  var players = List.filled_by(3, _ => Player { ..latest, tab: open_page() })
  for _ in 0..50 {
    edit player = players[rng.below(players.size)]
    (tab, step) = (player.tab, steps[rng.below(steps.size)])
    (before, was_over) = (player.game, is_over(tab))
    take_step(tab, step, edit rng)
    match step {
      :throw | :undo => {
        player.game = seen(tab)
        if step == :throw { player.offer = none }
      }
      :start_over | :new_tree | :new_rival => {
        player.game = seen(tab)
        if player.game != before and not before.throws.is_empty() and not was_over {
          player.offer = player.offer else before
        }
      }
      :try_again => if not before.throws.is_empty() {
        player.game = seen(tab)
        player.offer = player.offer else before
        cut = before.throws.size - player.game.throws.size
        expect cut > 0
          and player.game == Seen { ..before, loads: loads(tab), throws: before.throws[cut..] }
      }
      :take_offer => player.game = player.offer.take() else before
      :look | :reload => {}
      :reopen => player = Player { ..latest, tab: open_page() }
      :open_link => {
        plain = open_page()
        is_replaced = latest.game.title != "6. Bumper Crop"
        is_offered = is_replaced and not latest.game.throws.is_empty() and not is_over(plain)
        plain.close()
        player = Player { ..latest, tab: open_page("/?tree=6") }
        if is_replaced { player.game = seen(player.tab) }
        if is_offered { player.offer = player.offer else latest.game }
        latest = player
      }
    }

    if player.game != before { latest = player }
    for other in players {
      expect seen(other.tab) == other.game
      expect other.tab.is_visible(offer_button) == (other.offer is not none)
    }
  }
}

test "a game and stars that were saved before tabs had their own still open" {
  trophies = `{"won":[{"puzzle":"windfall","rival":"mo"}]}`
  bout = `{"site":{"wild":{"species":"maple","pair_count":2,"seed":639470}},"rival":null,"throws":[{"shoe":0,"fork":0}]}`
  tab = open_page(stored: [(:local, "trophies", trophies), (:local, "bout", bout)])
  expect seen(tab) == Seen {
    title: "A wild maple",
    rival: "friend",
    loads: "1/8 2/5 0/6 2/3 0/4 3/5 15/19 5/6 0/2 8/10 2/3 3/5 2/2",
    throws: ["Red’s flip-flop lands on A. Nothing dips."],
  }

  helpers.open_orchard(tab)
  expect tab.texts(css(".stars"))[0] == "★★☆"
}

test "an offer that was saved before games could be cut back still opens" {
  seat = `{"bout":{"site":{"puzzle":"blossom"},"rival":"mo","throws":[]},"replaced":{"site":{"puzzle":"windfall"},"rival":null,"throws":[{"shoe":0,"fork":0}]}}`
  tab = open_page(stored: [(:session, "seat", seat)])
  expect tab.is_visible("2. Blossom Time")
  tab.click(offer_button)
  expect tab.is_visible("1. Windfall")
    and diary(tab) == ["Red’s flip-flop lands on A. Nothing dips."]
}

const saved_bumper = `{"site":{"puzzle":"bumper"},"rival":null,"throws":[]}`
const saved_offer = `{"bout":{"site":{"puzzle":"bumper"},"rival":null,"throws":[]},"replaced":{"site":{"puzzle":"windfall"},"rival":null,"throws":[{"shoe":0,"fork":0}]}}`

test "a game and its offer are saved under these keys and fields" {
  tab = leave_game_for_bumper(false)
  expect tab.stored(:local, "bout") == saved_bumper
  expect tab.stored(:local, "latest_seat") == saved_offer
  expect tab.stored(:session, "seat") == saved_offer
}

test "a new tab takes up a game and an offer that were saved in that way" {
  tab = open_page(stored: [(:local, "bout", saved_bumper), (:local, "latest_seat", saved_offer)])
  expect tab.is_visible("6. Bumper Crop") and diary(tab).is_empty()
  tab.click(offer_button)
  expect tab.is_visible("1. Windfall") and tab.value("Rival") == "friend"
  expect headline(tab) == "Blue’s throw"
}

test "a game that an earlier version of the page saves since isn't given another game's offer" {
  leave_game_for_bumper(true).close()
  bout = `{"site":{"puzzle":"blossom"},"rival":"mo","throws":[]}`
  tab = open_page(stored: [(:local, "bout", bout)])
  expect tab.is_visible("2. Blossom Time") and not tab.is_visible(offer_button)
}

test "two tabs that win at the same time both keep their stars" {
  set_time_limit(120s)
  (left, right) = (open_game(against: "vs Pip ★"), open_game(against: "vs Mo ★★"))
  choose(right, "Blossom Time")
  for tab in [left, right] { helpers.throw_as_hinted(tab) }
  for tab in [left, right] { win_by_hints(tab) }
  open_orchard(left)
  expect left.texts(css(".stars"))[..3] == ["★☆☆", "★★☆", "☆☆☆"]
}

test "U in a tab with nothing to undo leaves another tab's game saved" {
  (playing, idle) = (open_game(), open_game())
  throw(playing, "flip-flop", 'A')
  idle.press_in(helpers.fork('A'), "u")
  playing.reload()
  for tab in [playing, open_page()] {
    expect diary(tab) == ["Red’s flip-flop lands on A. Nothing dips."]
  }
}

test "no key or tool that leaves a tab's game as it was replaces the saved one" {
  (playing, idle) = (open_game(), open_game())
  throw(playing, "flip-flop", 'A')
  saved = playing.stored(:local, "bout")
  for command in keys.commands { idle.press_in(helpers.fork('B'), command.keys) }
  for tool in idle.texts(css(".tools button")) {
    if idle.is_enabled(tool) { idle.click(tool) }
  }

  choose(idle, "Windfall")
  wait(5s)
  expect diary(idle).is_empty() and idle.stored(:local, "bout") == saved
}
