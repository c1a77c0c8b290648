import test_tabs { css, open_tab, wait }
import ./helpers { story }

with test_tabs

test "H gives a hint straight after a rival is chosen" {
  tab = open_tab("/")
  tab.focus("Rival")
  if each(true, false) { tab.type("Rival", "vs Mo ★★") } else { tab.press("down") }
  tab.press("h")
  wait(1s)
  expect tab.texts(css(".advice")) == ["A sure win in 2 throws:"] and tab.value("Rival") == "mo"
  expect story(tab)[0].starts_with("Your skate lands on F.")
}

test "the arrow keys step through the whole list of rivals, with shortcuts between them" {
  tab = open_tab("/")
  tab.focus("Rival")
  var rivals = List<Text>()
  for key in ["down", "down", "down", "up", "up", "up"] {
    for press in [key, "s", "u"] { tab.press(press) }
    rivals.push(tab.value("Rival"))
  }

  expect rivals == ["mo", "wren", "friend", "wren", "mo", "pip"]
}
