import test_tabs { BrowserTab, css, wait }
import ./helpers {
  choose, diary, first_loads, fork, headline, is_calm, loads, looked_at, offer_button, open_game,
  open_page, throw,
}

// Copies the link, and gives all of it that follows the site's name.
fn copy_from(tab: BrowserTab) -> Text {
  tab.set_clipboard("")
  tab.click("Copy link")
  expect tab.is_visible("Link copied") and tab.count(css(".by-hand")) == 0
  path_of(tab.copied() else panic("nothing was copied"))
}

fn path_of(link: Str) -> Text {
  link.strip_prefix("https://page.test") else panic("a link should be a whole address")
}

test "a puzzle's link has its number and no rival, and the words soon go" with test_tabs {
  tab = open_game(against: "vs Wren ★★★")
  choose(tab, "Bumper Crop")
  expect copy_from(tab) == "/?tree=6"
  wait(3s)
  other = open_page(copy_from(tab), browser: "other")
  expect other.is_visible("6. Bumper Crop") and other.value("Rival") == "pip"
  wait(3s)
  expect tab.is_visible("Link copied")
  wait(2s)
  expect not tab.is_visible("Link copied")
}

test "a wild tree that was saved before there were links has one" with test_tabs {
  bout = `{"site":{"wild":{"species":"apple","pair_count":2,"seed":359803}},"rival":"mo","throws":[{"shoe":0,"fork":0}]}`
  link = copy_from(open_page(stored: [(:local, "bout", bout)]))
  expect link == "/?tree=apple-359803"
  other = open_page(link, browser: "other")
  expect other.is_visible("A wild apple")
    and loads(other) == "3/5 2/6 3/4 2/3 15/18 5/8 5/6 2/4 3/3"
}

test "each wild tree's link opens the same shoes and limits in another browser" with test_tabs {
  tab = open_game()
  for number in 0..6 {
    choose(tab, "A wild tree")
    other = open_page(copy_from(tab), browser: "other {number}")
    for letter in "ABCDEFGHI".chars {
      expect other.name_of(fork(letter)) == tab.name_of(fork(letter))
    }

    expect loads(other) == loads(tab)
  }
}

test "a link is to the tree that's showing, whatever the address had" with test_tabs {
  tab = open_page("/?tree=hawthorn-2005&from=chat#top")
  expect copy_from(tab) == "/?tree=hawthorn-2005"
  choose(tab, "Blossom Time")
  expect not tab.is_visible("Link copied")
  expect copy_from(tab) == "/?tree=2"
  tab.visit("/?tree=birch-7&from=chat#top")
  expect copy_from(tab) == "/?tree=2" and tab.is_visible("That link doesn't lead to a tree.")
}

test "copying during a cascade, after it or while looking back leaves me where I was"
    with test_tabs {
  tab = open_game()
  helpers.pick(tab, "skate")
  tab.click(fork('G'))
  wait(300ms)
  expect copy_from(tab) == "/?tree=1" and not is_calm(tab)
  helpers.wait_for_calm(tab)
  expect copy_from(tab) == "/?tree=1" and headline(tab) == "Blue’s throw"
  expect diary(tab).size == 1 and diary(tab)[0].starts_with("Red’s skate lands on G.")
  tab.click("Look back")
  expect copy_from(tab) == "/?tree=1" and looked_at(tab) == "Throw 1 of 1"
  other = open_page(copy_from(tab), browser: "other")
  expect other.is_visible("1. Windfall") and diary(other).is_empty() and loads(other) == first_loads
}

fn saved(tab: BrowserTab) -> List<Text?> {
  ["bout", "latest_seat", "trophies"].map(key => tab.stored(:local, key))
    + [tab.stored(:session, "seat")]
}

test "copying changes no game, offer or star, and doesn't make this tab's game the latest"
    with test_tabs {
  tab = open_game(against: "vs Pip ★")
  helpers.win_by_hints(tab)
  tab.click("Look back")
  tab.click("Try from here")
  choose(open_game(), "Blossom Time")
  before = saved(tab)
  expect copy_from(tab) == "/?tree=1"
  wait(10s)
  expect saved(tab) == before
    and before.all(text => text is not none)
    and tab.is_visible(offer_button)
}

pub data NoClipboard {}

pub NoClipboard is Copier {
  fn write(self, _text: Str) -> Copier.write { :refused }
}

test "a link that the browser won't copy is shown, until it's hidden or the tree changes"
    with test_tabs, Copier = NoClipboard {} {
  tab = open_page("/?tree=hawthorn-2005&from=chat")
  tab.click("Copy link")
  expect not tab.is_visible("Link copied")
  throw(tab, "flip-flop", 'A')
  wait(10s)
  expect tab.texts(css(".by-hand span")).map(path_of) == ["/?tree=hawthorn-2005"]
  if each(true, false) { tab.click("Hide the link") } else { choose(tab, "Windfall") }
  expect tab.count(css(".by-hand")) == 0
}

test "How to play says what a link carries" with test_tabs {
  tab = open_game()
  tab.click("How to play")
  expect tab.has_text(
    css("dialog"),
    "the same shoes and limits, and carries no throws, rival or stars",
  )
}
