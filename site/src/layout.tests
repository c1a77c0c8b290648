// What has to be in view, and readable, on a desktop and on small phones.
import test_tabs { BoundingBox, BrowserTab, css, open_blank_tab }
import ./helpers { choose, fork, headline, wait_for_calm }

with test_tabs

data Screen { width: Int, height: Int, is_touched: Bool = true }

const phones: List<Screen> = [
  Screen { width: 360, height: 640 },
  Screen { width: 390, height: 664 },
]

// A game between friends.
fn open_on(screen: Screen) -> BrowserTab {
  tab = open_blank_tab()
  if screen.is_touched { tab.add_touch_screen() }
  tab.resize(screen.width, screen.height)
  tab.store(:local, "muted", "true")
  tab.visit("/")
  tab.set_frame_rate(10)
  tab.type("Rival", "vs a friend")
  tab
}

fn tap_to_aim(tab: BrowserTab, shoe: Str, letter: u8) {
  tab.tap(css(".hand button span", text: shoe))
  tab.tap(fork(letter))
}

// Whether all of each match shows, with the page at its top.
fn is_in_view(tab: BrowserTab, screen: Screen, selector: Str) -> Bool {
  tab.bounding_box(css("main")).y == 0.0 and tab.bounding_boxes(css(selector)).all(box => {
    box.x >= 0.0
      and box.y >= 0.0
      and box.x + box.width <= F64(screen.width)
      and box.y + box.height <= F64(screen.height)
  })
}

test "a phone shows the warning, the forks and the shoes together" {
  phone = each(phones)
  tab = open_on(phone)
  choose(tab, "Bumper Crop")
  tap_to_aim(tab, "skate", 'E')
  tab.tap(fork('E'))
  wait_for_calm(tab)
  before = tab.bounding_box(css("#fork-6 .target"))
  tap_to_aim(tab, "flip-flop", 'G')
  expect tab.texts(css(".stakes")) == ["Careful! This throw gives Red the win."]
  expect tab.count(css(".fork")) == 9 and tab.count(css(".hand button")) == 3
  expect is_in_view(tab, phone, ".stakes, .fork, .hand button")
  expect tab.bounding_box(css("#fork-6 .target")) == before
  tab.tap(fork('G'))
  wait_for_calm(tab)
  expect headline(tab) == "Red wins!"
}
