// Steps and readings that the page tests share. Most of them play on the first tree:
//
//     lane  -2    -1     0     1     2
//
//                       I2 (blue sneaker)
//                      /            H3 (blue sneaker)
//      (red sneaker) G5            /
//                      \       F6 (red sneaker)
//                       E11 --/
//           D2           |          C4
//              \         |         /
//                 B3 --- | --- A7
import json
import test_tabs { BrowserTab, TabStorageArea, becomes_true, css, open_blank_tab }
import ./rules/bout { Bout }
import ./rules/samples { fork_number }

pub data Screen { width: Int, height: Int, is_touched: Bool = true }

pub const desktop = Screen { width: 1280, height: 800, is_touched: false }

// Every frame costs a test some time, so a tab asks for few.
const frame_rate = 10

// A new tab, in a browser that has each `stored` text under its key. A browser that's named for the
// first time has never played. The sound is off, since it would need Chromium.
pub fn open_page(
  address: Str = "/",
  browser: Str = "tab",
  screen: Screen? = none,
  stored: [(TabStorageArea, Str, Str)] = [],
) -> BrowserTab {
  tab = open_blank_tab(browser: browser)
  if screen is some(device) {
    if device.is_touched { tab.add_touch_screen() }
    tab.resize(device.width, device.height)
  }

  tab.store(:local, "muted", "true")
  for (area, key, text) in stored { tab.store(area, key, text) }
  tab.visit(address)
  tab.set_frame_rate(frame_rate)
  tab
}

// A new tab, in which a rival is then chosen from the list.
pub fn open_game(against: Str = "vs a friend", screen: Screen? = none) -> BrowserTab {
  tab = open_page(screen: screen)
  tab.type("Rival", against)
  tab
}

// A new tab, in a browser that has this as its latest game.
pub fn open_bout(bout: Bout, screen: Screen? = none) -> BrowserTab {
  open_page(screen: screen, stored: [(:local, "bout", json.encode(bout))])
}

pub fn look_at(bout: Bout) -> BrowserTab {
  tab = open_bout(bout)
  tab.click("Look back")
  tab
}

pub fn reload(tab: BrowserTab) {
  tab.reload()
  tab.set_frame_rate(frame_rate)
}

pub fn open_orchard(tab: BrowserTab) { tab.click(css(".choices button")) }

pub fn choose(tab: BrowserTab, title: Str) {
  open_orchard(tab)
  tab.click(css(".plot b", text: title))
}

pub fn windfall_stars(tab: BrowserTab) -> Text {
  open_orchard(tab)
  stars = tab.texts(css(".stars"))[0]
  tab.click("Close")
  stars
}

pub fn fork(letter: Char) -> Text { css("#fork-{fork_number(letter)}") }

pub fn pick(tab: BrowserTab, shoe: Str) { tab.click(css(".hand button span", text: shoe)) }

pub fn tap_to_aim(tab: BrowserTab, shoe: Str, letter: Char) {
  tab.tap(css(".hand button span", text: shoe))
  tab.tap(fork(letter))
}

pub fn throw(tab: BrowserTab, shoe: Str, letter: Char) {
  pick(tab, shoe)
  tab.click(fork(letter))
  wait_for_calm(tab)
}

pub fn is_calm(tab: BrowserTab) -> Bool { tab.attribute(css(".scene"), "aria-busy") == "false" }

pub fn wait_for_calm(tab: BrowserTab) { expect becomes_true(30s, () => is_calm(tab)) }

pub fn is_over(tab: BrowserTab) -> Bool { tab.count(css(".ending")) == 1 }

// Waits until it's a person's throw, or the game is over.
pub fn wait_for_turn(tab: BrowserTab) {
  expect becomes_true(30s, () => tab.is_enabled("Hint") or is_over(tab))
}

pub fn wait_for_reply(tab: BrowserTab) {
  expect becomes_true(30s, () => diary(tab).size % 2 == 0 or is_over(tab))
}

// Each branch's load and limit, from A to the top.
pub fn loads(tab: BrowserTab) -> Text { tab.texts(css(".load")).join(" ") }

// One branch's load and limit.
pub fn tag(tab: BrowserTab, letter: Char) -> Text { tab.texts(css(".load"))[fork_number(letter)] }

pub const first_loads = "0/7 0/3 0/4 0/2 8/11 4/6 4/5 2/3 2/2"

pub fn hand(tab: BrowserTab) -> List<Text> { tab.texts(css(".hand button span")) }

pub fn headline(tab: BrowserTab) -> Text { tab.texts(css(".turn h2")).join("") }

// The forecast that's showing, if there is one.
pub fn story(tab: BrowserTab) -> List<Text> { tab.texts(css(".story")) }

// All that the picture and the story say of a throw.
pub fn forecast(tab: BrowserTab) -> List<Text> {
  shoes = List.filled_by(tab.count(css(".shoe")), number => css("#shoe-{number}"))
  tab.texts(css(".load, .change, .story"))
    + shoes.map(shoe => tab.attribute(shoe, "transform") else panic("a shoe has a place"))
    + [tab.attribute(css(".trails > .trail"), "d") else panic("a forecast has a trail")]
}

// The throws so far, with the latest first.
pub fn diary(tab: BrowserTab) -> List<Text> { tab.texts(css(".diary li")) }

pub fn read_hint(tab: BrowserTab) -> Text {
  expect becomes_true(30s, () => tab.is_enabled("Hint"))
  tab.click("Hint")
  expect becomes_true(10s, () => tab.count(css(".advice")) == 1)
  tab.texts(css(".advice"))[0]
}

pub fn throw_as_hinted(tab: BrowserTab) {
  _ = read_hint(tab)
  tab.click(css(".fork[aria-current=true]"))
}

pub fn win_by_hints(tab: BrowserTab) {
  loop {
    wait_for_turn(tab)
    if is_over(tab) { break }
    throw_as_hinted(tab)
  }

  expect headline(tab) == "You win!"
}

// Which throw is being looked back at, as in "Throw 1 of 7", or nothing.
pub fn looked_at(tab: BrowserTab) -> Text { tab.texts(css(".stepper h2")).join("") }

// Chooses a throw in the list, counting from 1.
pub fn choose_throw(tab: BrowserTab, number: Int) {
  tab.click(css(".diary li:nth-last-child({number}) button"))
}

// The mark of the throw that's being looked at.
pub fn mark_shown(tab: BrowserTab) -> Text { tab.texts(css(".judgment")).join("") }

// The marks in the list, with the earliest first.
pub fn marks_listed(tab: BrowserTab) -> List<Text> { tab.texts(css(".diary .mark")).reversed() }

pub fn wait_for_marks(tab: BrowserTab) -> List<Text> {
  expect becomes_true(60s, () => not marks_listed(tab).has("Thinking…"))
  marks_listed(tab)
}

pub const offer_button = "Back to last game"
