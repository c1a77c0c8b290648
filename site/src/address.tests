// Opening a link.
import test_tabs { becomes_true, css }
import ./helpers {
  choose, diary, first_loads, fork, headline, loads, offer_button, open_bout, open_game, open_page,
  reload, tag, throw,
}
import ./rules/bout { Bout }
import ./rules/samples { bout_of }

with test_tabs

const dead_end = "That link doesn't lead to a tree."

test "a newcomer's link to a puzzle opens it against Pip, and a win there earns a star" {
  set_time_limit(120s)
  tab = open_page("/?tree=6")
  expect tab.is_visible("6. Bumper Crop") and tab.value("Rival") == "pip"
  expect headline(tab) == "Your throw" and tab.is_visible("Round 1 of 10")
  expect tag(tab, 'A') == "3/7" and tag(tab, 'E') == "15/19"
  expect not tab.is_visible(dead_end) and not tab.is_visible(offer_button)
  helpers.win_by_hints(tab)
  helpers.open_orchard(tab)
  expect tab.texts(css(".stars"))
    == List.filled_by(9, i => Text(if i == 5 { "★☆☆" } else { "☆☆☆" }))
}

test "a link to a wild tree keeps my rival, and the rest of the address is ignored" {
  open_game(against: "vs Wren ★★★").close()
  tab = open_page(each("/?tree=hawthorn-2005&from=chat", "/?rival=mo&tree=hawthorn-2005#top"))
  expect tab.is_visible("A wild hawthorn") and tab.value("Rival") == "wren"
  expect [tag(tab, 'A'), tag(tab, 'F'), tag(tab, 'L')] == ["2/6", "15/19", "3/3"]
}

test "a link to a wild tree that the orchard would pass over still opens it" {
  tab = open_page("/?tree=oak-383506")
  for _ in 0..2 {
    expect tab.is_visible("A wild oak")
    expect [tag(tab, 'B'), tag(tab, 'K'), tag(tab, 'O')] == ["5/9", "7/9", "0/3"]
    reload(tab)
  }

  expect helpers.read_hint(tab) == "Bleak, but this holds out longest:"
  tab.click("Copy link")
  expect tab.copied() == "https://page.test/?tree=oak-383506"
}

test "a link offers back the game that it replaces, even after a second link" {
  first = open_game()
  throw(first, "flip-flop", 'A')
  tab = if each(true, false) { first } else { test_tabs.open_blank_tab() }
  for address in ["/?tree=6", "/?tree=hawthorn-2005"] {
    tab.visit(address)
    expect diary(tab).is_empty() and tab.is_visible(offer_button)
  }

  tab.click(offer_button)
  reload(tab)
  expect tab.is_visible("1. Windfall")
  expect diary(tab) == ["Red’s flip-flop lands on A. Nothing dips."]
}

test "a link to the tree that's being played keeps the game" {
  address = each("/?tree=1", "/?tree=apple-359803")
  tab = open_page(address)
  tab.type("Rival", "vs a friend")
  throw(tab, "flip-flop", 'A')
  tab.visit(address)
  for open in [tab, open_page(address)] {
    expect diary(open).size == 1 and headline(open) == "Blue’s throw"
    expect not open.is_visible(offer_button)
  }
}

test "a link is followed once, and leaves other tabs their games" {
  other = open_game()
  throw(other, "flip-flop", 'A')
  tab = open_page("/?tree=6")
  expect tab.address() == "/" and open_page().is_visible("6. Bumper Crop")
  choose(tab, "Blossom Time")
  throw(tab, "flip-flop", 'B')
  for open in [tab, other] { reload(open) }
  expect tab.is_visible("2. Blossom Time") and diary(tab).size == 1
  expect other.is_visible("1. Windfall") and diary(other).size == 1
}

// It's Pip's turn.
const begun = Bout { ..bout_of(:windfall, [(:flip_flop, 'A')]), rival: :pip }

test "a rival who was about to throw doesn't follow a link" {
  open_bout(begun).close()
  tab = open_page("/?tree=6")
  test_tabs.wait(10s)
  expect headline(tab) == "Your throw" and diary(tab).is_empty() and tab.is_visible(offer_button)
}

test "a link that names no tree says so, until my first throw" {
  tree = each("0", "10", "", "birch-7", "apple-", "apple-99999999999", "apple-359800", "%FF%")
  tab = open_page("/?tree={tree}")
  expect tab.is_visible("1. Windfall") and tab.value("Rival") == "pip" and loads(tab) == first_loads
  expect tab.is_visible(dead_end)
  tab.press_in(fork('A'), "enter")
  expect not helpers.is_calm(tab) and not tab.is_visible(dead_end) and tab.is_focused(fork('A'))
  reload(tab)
  expect not tab.is_visible(dead_end)
}

test "with no tree in the address, nothing is said" {
  tab = open_page(each("/", "/?from=chat", "/?trees=6", "/#tree=6"))
  expect tab.is_visible("1. Windfall") and not tab.is_visible(dead_end)
}

test "those words outlast all but a person's throw or a choice of tree, even the same tree" {
  open_bout(begun).close()
  tab = open_page("/?tree=10")
  expect becomes_true(30s, () => diary(tab).size == 2) and not tab.is_visible(offer_button)
  reload(tab)
  tab.type("Rival", "vs Mo ★★")
  tab.click(offer_button)
  tab.click("Undo")
  expect tab.is_visible(dead_end)
  choose(tab, each("Windfall", "Blossom Time", "A wild tree"))
  expect not tab.is_visible(dead_end)
}
