// What's saved, even when a game is cut short. tabs.tests has what several tabs do.
import random
import test_tabs { BrowserTab, css, wait }
import ./helpers {
  choose, diary, first_loads, fork, headline, is_calm, is_over, loads, offer_button, open_game,
  open_orchard, open_page, pick, reload, throw, throw_as_hinted, win_by_hints, windfall_stars,
}

with test_tabs

// A game against Wren, just as the winning throw leaves the hand.
fn throw_to_beat_wren() -> BrowserTab {
  tab = open_game(against: "vs Wren ★★★")
  throw(tab, "skate", 'F')
  throw_as_hinted(tab)
  expect not is_calm(tab)
  tab
}

test "a win keeps its stars when the next tree is chosen during its cascade" {
  tab = throw_to_beat_wren()
  wait(1500ms)
  choose(tab, "Blossom Time")
  expect windfall_stars(tab) == "★★★" and not tab.is_visible(offer_button)
}

test "a win outlasts a reload during its cascade" {
  tab = throw_to_beat_wren()
  wait(1500ms)
  reload(tab)
  expect headline(tab) == "You win!" and diary(tab).size == 3 and windfall_stars(tab) == "★★★"
}

test "U takes back a winning throw that's in the air, but not its stars" {
  tab = throw_to_beat_wren()
  wait(1500ms)
  tab.press("u")
  wait(10s)
  expect headline(tab) == "Your throw" and diary(tab).size == 2 and windfall_stars(tab) == "★★★"
}

fn throw_clog_at_g(against: Str) -> BrowserTab {
  tab = open_game(against: against)
  pick(tab, "clog")
  tab.click(fork('G'))
  wait(300ms)
  tab
}

fn leave_and_return(tab: BrowserTab, is_by_reload: Bool) {
  if is_by_reload { return reload(tab) }
  tab.click("Start over")
  tab.click(offer_button)
}

test "a throw outlasts a reload before it lands, or Start over and the offer" {
  tab = throw_clog_at_g("vs a friend")
  leave_and_return(tab, each(true, false))
  expect headline(tab) == "Blue’s throw"
  expect diary(tab)
    == ["Red’s clog lands on G. Branch G dips, then B. Red gets back a clog and a sneaker."]
}

test "a rival replies once to a throw that was left in the air" {
  tab = throw_clog_at_g("vs Mo ★★")
  leave_and_return(tab, each(true, false))
  wait(20s)
  expect headline(tab) == "Your throw" and diary(tab).size == 2
  expect diary(tab)[0].starts_with("Mo’s") and diary(tab)[1].starts_with("Your clog lands on G.")
}

// Two throws between friends, and then a slip on the list of rivals and a change of tree.
fn replace_a_game() -> BrowserTab {
  tab = open_game()
  for letter in "AB".chars { throw(tab, "flip-flop", letter) }
  for _ in 0..2 { tab.press_in("Rival", "up") }
  expect tab.value("Rival") == "mo"
  choose(tab, "A wild tree")
  reload(tab)
  tab
}

test "a game that was replaced comes back, after more changes and a reload" {
  tab = replace_a_game()
  tab.click(offer_button)
  expect tab.is_visible("1. Windfall") and tab.value("Rival") == "friend"
  expect headline(tab) == "Red’s throw" and tab.is_visible("Round 2 of 10")
  expect diary(tab)
    == ["Blue’s flip-flop lands on B. Nothing dips.", "Red’s flip-flop lands on A. Nothing dips."]
  expect helpers.loads(tab).starts_with("1/7 1/3 ") and not tab.is_visible(offer_button)
  tab.click("Undo")
  expect diary(tab) == ["Red’s flip-flop lands on A. Nothing dips."]
}

test "the offer ends as the new game's first throw leaves the hand" {
  tab = replace_a_game()
  expect tab.is_visible(offer_button)
  tab.click(fork('A'))
  expect not is_calm(tab) and not tab.is_visible(offer_button)
  tab.click("Undo")
  reload(tab)
  expect not tab.is_visible(offer_button)
}

// Every throw that has left a hand, with the latest first.
fn throws_made(tab: BrowserTab) -> List<Text> {
  if is_calm(tab) { diary(tab) } else { tab.texts(css(".outlook p")) + diary(tab) }
}

test "a reload at any moment of a game keeps each throw that has left a hand, once" {
  set_time_limit(120s)
  tab = open_game(against: each("vs a friend", "vs Pip ★", "vs Wren ★★★"))
  var rng = random.new(each(0..3))
  choose(tab, "Leaning Thorn")
  while not is_over(tab) {
    if tab.is_enabled("Hint") { throw_as_hinted(tab) }
    wait(Duration.from_ms(rng.below(3000)))
    made = throws_made(tab)
    reload(tab)
    expect throws_made(tab) == made
  }
}

type Interruption = reload | new_tab | new_tree | new_rival | start_over | undo

test "a win keeps its stars, however and whenever its cascade is cut short" {
  set_time_limit(120s)
  var tab = throw_to_beat_wren()
  wait(each(0ms, 2s))
  expect not is_calm(tab)
  match each(Interruption.all) {
    :reload => reload(tab)
    :new_tab => {
      tab.close()
      tab = open_page()
    }
    :new_tree => choose(tab, "A wild tree")
    :new_rival => tab.type("Rival", "vs Pip ★")
    :start_over => tab.click("Start over")
    :undo => tab.click("Undo")
  }

  expect windfall_stars(tab) == "★★★"
}

test "nothing gives away the ending until its cascade is over" {
  tab = throw_to_beat_wren()
  while not is_calm(tab) {
    expect headline(tab) == "Your throw" and diary(tab).size == 2
    expect tab.count(css(".ending, .sparkle, .mood-cheering, .mood-glum")) == 0
    wait(100ms)
  }

  expect headline(tab) == "You win!" and diary(tab).size == 3
  expect tab.count(css(".ending, .sparkle, .mood-cheering, .mood-glum")) == 5
}

test "a win earns stars that outlast a reload, and leads on to the next tree" {
  tab = open_game(against: "vs Mo ★★")
  win_by_hints(tab)
  expect tab.texts(css(".ending p")) == ["★★", "You walk home in a matching pair."]
  expect tab.is_visible("Try Wren here")
  tab.click("Next tree")
  tab.reload()
  expect tab.is_visible("2. Blossom Time") and tab.value("Rival") == "mo"
  open_orchard(tab)
  expect tab.texts(css(".stars")) == ["★★☆"] + List<Text>.filled(8, "☆☆☆")
}

test "a game on a wild tree carries on after a reload" {
  tab = open_game()
  choose(tab, "A wild tree")
  throw(tab, "flip-flop", 'A')
  before = loads(tab)
  tab.reload()
  expect loads(tab) == before and before != first_loads and headline(tab) == "Blue’s throw"
}

test "a saved game that's damaged is played as far as it makes sense" {
  tab = open_game()
  throw(tab, "flip-flop", 'A')
  throw(tab, "flip-flop", 'B')
  saved = tab.stored(:local, "bout") else panic("the game wasn't saved")
  damaged = open_page(stored: [(:local, "bout", saved.replace(`"fork":1`, `"fork":99`))])
  throw(damaged, "clog", 'B')
  expect loads(damaged) == "1/7 2/3 0/4 0/2 8/11 4/6 4/5 2/3 2/2"
  expect loads(open_page(stored: [(:local, "bout", "nonsense")])) == first_loads
}
