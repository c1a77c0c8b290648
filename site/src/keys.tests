import test_tabs { css, role, wait }
import ./helpers { diary, first_loads, fork, headline, loads, open_game, open_page, story, throw }

with test_tabs

test "H gives a hint straight after a rival is chosen" {
  tab = open_page()
  tab.focus("Rival")
  if each(true, false) { tab.type("Rival", "vs Mo ★★") } else { tab.press("down") }
  tab.press("h")
  wait(1s)
  expect tab.texts(css(".advice")) == ["A sure win in 2 throws:"] and tab.value("Rival") == "mo"
  expect story(tab)[0].starts_with("Your skate lands on F.")
}

test "the arrow keys step through the whole list of rivals, with shortcuts between them" {
  tab = open_page()
  tab.focus("Rival")
  var rivals = List<Text>()
  for key in ["down", "down", "down", "up", "up", "up"] {
    for press in [key, "s", "u"] { tab.press(press) }
    rivals.push(tab.value("Rival"))
  }

  expect rivals == ["mo", "wren", "friend", "wren", "mo", "pip"]
}

test "every shortcut works at every stop of the Tab key" {
  set_time_limit(120s)
  shortcut = each(commands)
  tab = open_game()
  var stops = Set<Text>()
  loop {
    if diary(tab).is_empty() { throw(tab, "flip-flop", 'A') }
    helpers.pick(tab, "flip-flop")
    tab.focus("How to play")
    for _ in 0..stops.size { tab.press("tab") }
    if tab.count(css("main :focus")) == 0 or not stops.add(tab.name_of(css("main :focus"))) {
      break
    }

    tab.press(shortcut.keys)
    wait(200ms)
    match shortcut.id {
      :next_shoe => expect tab.texts(css(".hand [aria-pressed=true] span")) == ["clog"]
      :hint => expect tab.count(css(".advice")) == 1
      :undo => expect diary(tab).is_empty()
    }
  }

  expect stops.has("Rival") and stops.has("The throws so far")
}

test "the rules open and close, and the keys do nothing behind them" {
  tab = open_game()
  throw(tab, "flip-flop", 'A')
  tab.click("How to play")
  expect tab.has_text(role(:dialog), "The first matching pair on the ground wins.")
  tab.press("u")
  tab.press("escape")
  expect tab.count(role(:dialog)) == 0 and headline(tab) == "Blue’s throw"
}

test "S goes round the shoes, H gives a hint, and U undoes" {
  tab = open_game()
  tab.focus(fork('A'))
  for shoe in ["clog", "skate", "flip-flop"] {
    tab.press("s")
    expect tab.texts(css(".story")) == ["Red’s {shoe} lands on A. Nothing dips."]
  }

  tab.press("h")
  wait(1s)
  expect tab.is_visible("A sure win in 2 throws:")
  throw(tab, "flip-flop", 'A')
  tab.press("u")
  expect loads(tab) == first_loads
}

test "holding Enter doesn't throw for the next child too" {
  tab = open_game()
  tab.focus(fork('A'))
  tab.key_down("enter")
  wait(2s)
  tab.key_repeat("enter")
  wait(2s)
  expect headline(tab) == "Blue’s throw"
}

test "a key that's held down does no more than one press of it" {
  key = each(commands.map(command => Text(command.keys)) + ["enter", "space"])
  tab = open_game()
  for letter in "AB".chars { throw(tab, "flip-flop", letter) }
  tab.focus(fork('C'))
  tab.key_down(key)
  wait(5s)
  after_one_press = tab.screen()
  tab.key_repeat(key)
  wait(5s)
  expect tab.screen() == after_one_press
}
