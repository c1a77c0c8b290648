// What has to be in view, and readable, in windows of every size.
import random
import test_tabs { BoundingBox, BrowserTab, css }
import ./copying { Copier, NoClipboard }
import ./helpers {
  Screen, choose, desktop, diary, fork, headline, offer_button, open_bout, open_game, tap_to_aim,
  wait_for_calm,
}
import ./picture/tags
import ./rules/bout { Bout, Site }
import ./rules/deal { Deal }
import ./rules/game { Outcome, Throw }
import ./rules/orchard { Puzzle }
import ./rules/samples
import ./rules/species { Species }

with test_tabs

const phones: List<Screen> = [
  Screen { width: 360, height: 640 },
  Screen { width: 390, height: 664 },
]

// Whether all of each match shows, with the page at its top.
fn is_in_view(tab: BrowserTab, screen: Screen, selector: Str) -> Bool {
  tab.bounding_box(css("main")).y == 0.0 and tab.bounding_boxes(css(selector)).all(box => {
    box.x >= 0.0
      and box.y >= 0.0
      and box.x + box.width <= F64(screen.width)
      and box.y + box.height <= F64(screen.height)
  })
}

test "a phone shows the warning, the forks and the shoes together" {
  phone = each(phones)
  tab = open_bout(Bout { rival: none }, screen: phone)
  choose(tab, "Bumper Crop")
  tap_to_aim(tab, "skate", 'E')
  tab.tap(fork('E'))
  wait_for_calm(tab)
  before = tab.bounding_box(css("#fork-6 .target"))
  tap_to_aim(tab, "flip-flop", 'G')
  expect tab.texts(css(".stakes")) == ["Careful! This throw gives Red the win."]
  expect tab.count(css(".fork")) == 9 and tab.count(css(".hand button")) == 3
  expect is_in_view(tab, phone, ".stakes, .fork, .hand button")
  expect tab.bounding_box(css("#fork-6 .target")) == before
  tab.tap(fork('G'))
  wait_for_calm(tab)
  expect headline(tab) == "Red wins!"
}

fn aim(tab: BrowserTab, screen: Screen, shoe: Str, letter: Char) {
  if screen.is_touched { return tap_to_aim(tab, shoe, letter) }
  helpers.pick(tab, shoe)
  tab.hover(fork(letter))
}

test "half a laptop's screen, a phone on its side and a tablet show the warning too" {
  screen = each(
    Screen { width: 720, height: 790, is_touched: false },
    Screen { width: 768, height: 730, is_touched: false },
    Screen { width: 853, height: 790, is_touched: false },
    Screen { width: 960, height: 860, is_touched: false },
    Screen { width: 640, height: 360 },
    Screen { width: 667, height: 375 },
    Screen { width: 717, height: 750 },
    Screen { width: 768, height: 954 },
  )
  tab = open_bout(samples.bout_of(:windfall, [(:skate, 'G')]), screen: screen)
  forks = tab.bounding_boxes(css(".target"))
  aim(tab, screen, "skate", 'F')
  expect tab.texts(css(".stakes")) == ["Careful! This throw gives Red the win."]
  expect tab.count(css(".fork")) == 9 and tab.count(css(".hand button")) == 3
  expect is_in_view(tab, screen, ".stakes, .fork, .hand button")
  expect tab.bounding_boxes(css(".target")) == forks
}

test "after a slip, a phone shows the offer, clear of all else" {
  phone = each(phones)
  tab = open_bout(samples.bout_of(:windfall, [(:flip_flop, 'A')]), screen: phone)
  scene = tab.bounding_box(css(".scene"))
  tab.type("Rival", "vs Mo ★★")
  expect is_in_view(tab, phone, ".offer") and tab.bounding_box(css(".scene")) == scene
  offer = tab.bounding_box(offer_button)
  expect not tab.bounding_boxes(css(".stage, .turn h2, .hand button"))
    .any(box => box.overlaps(offer))
  tab.tap(offer_button)
  expect headline(tab) == "Blue’s throw"
}

test "a phone on its side shows the offer beside the headline, clear of all else" {
  screen = Screen { width: 667, height: 375 }
  tab = open_game(screen: screen)
  tap_to_aim(tab, "flip-flop", 'A')
  tab.tap(fork('A'))
  wait_for_calm(tab)
  tab.type("Rival", "vs Mo ★★")
  expect headline(tab) == "Your throw" and is_in_view(tab, screen, ".offer")
  (button, words) = (tab.bounding_box(offer_button), tab.bounding_box(css(".turn h2")))
  expect button.x >= words.x + words.width and button.y < bottom(words) and words.y < bottom(button)
  expect not do_touch([button], tab.bounding_boxes(css(".turn h2, .round, .hand button")))
  tab.tap(offer_button)
  expect headline(tab) == "Blue’s throw" and diary(tab).size == 1
}

type Stakes = win | loss | draw

table stakes_of(outcome: Outcome) -> Stakes? {
  :playing                    => none
  :won(:first)                => :win
  :won(:second)               => :loss
  :out_of_shoes or :called_in => :draw
}

// A game of random throws, which has come to where the first child has a throw with these stakes.
fn game_with(stakes: Stakes, start: Bout, edit rng: random.Rng) -> (Bout, Throw) {
  var bout = copy start
  loop {
    game = bout.replay().1
    ending = game.throws().first_where(throw => stakes_of(game.after(throw).outcome) == stakes)
    if game.thrower() == :first and ending is some(throw) { return (bout, throw) }
    quiet = game.throws().filter(throw => game.after(throw).outcome == :playing)
    bout = if quiet.is_empty() { start } else { bout.followed_by(quiet[rng.below(quiet.size)]) }
  }
}

test "on a phone, any tree shows any ending's sentence, and aiming moves and covers no fork" {
  set_time_limit(120s)
  (phone, stakes) = (each(phones), each(Stakes.all))
  var rng = random.new(1)
  for puzzle in Puzzle.all {
    (bout, throw) = game_with(stakes, Bout { site: :puzzle(puzzle), rival: :wren }, edit rng)
    tab = open_bout(bout, screen: phone)
    forks = tab.bounding_boxes(css(".target"))
    tap_to_aim(tab, bout.replay().1.shoes[throw.shoe].kind.label, tags.letter(throw.fork))
    expect is_in_view(tab, phone, ".fork, .hand button") and is_in_view(tab, phone, ".stakes")

    // A hint has more to say.
    if stakes == :win {
      tab.press("h")
      expect test_tabs.becomes_true(10s, () => tab.count(css(".advice")) == 1)
      expect is_in_view(tab, phone, ".fork, .hand button") and is_in_view(tab, phone, ".stakes")
    }

    expect tab.bounding_boxes(css(".target")) == forks
    for part in tab.bounding_boxes(css(".masthead, .panel, .stakes")) {
      expect not forks.any(box => box.overlaps(part))
    }

    tab.close()
  }
}

// The smallest windows, those on either side of a change of layout, and some that are drawn.
fn windows(edit rng: random.Rng) -> List<(Int, Int)> {
  edges: List<(Int, Int)> = [
    (360, 640), (360, 1000), (520, 640), (521, 640), (639, 640), (640, 360), (640, 480), (640, 481),
    (640, 533), (640, 534), (699, 360), (699, 583), (700, 360), (700, 481), (700, 584), (700, 620),
    (700, 621), (746, 621), (1000, 834), (2560, 360), (2560, 1440),
  ]
  upright = List.filled_by(8, _ => (360 + rng.below(800), 640 + rng.below(600)))
  edges + upright + List.filled_by(8, _ => (640 + rng.below(800), 360 + rng.below(500)))
}

// The forks, in a window that has just been given this size.
fn forks_in(tab: BrowserTab, size: (Int, Int)) -> List<BoundingBox> {
  tab.resize(size.0, size.1)
  tab.bounding_boxes(css(".target"))
}

fn bottom(box: BoundingBox) -> F64 { box.y + box.height }

test "any window that's large enough shows any ending's sentence, with the forks and the shoes"
    with Copier = NoClipboard {} {
  set_time_limit(120s)
  (is_touched, stakes, has_link) = (each(true, false), each(Stakes.all), each(false, true))
  var rng = random.new(Int(stakes))
  (bout, throw) = game_with(stakes, oak, edit rng)
  tab = open_bout(bout, screen: Screen { ..desktop, is_touched })

  // A link to copy by hand takes up more room.
  if has_link { tab.click("Copy link") }
  helpers.pick(tab, bout.replay().1.shoes[throw.shoe].kind.label)

  // In this corner no fork can pass under the mouse, which would aim there.
  tab.point_at(css("main"), 1.0, 1.0)
  sizes = windows(edit rng)
  unaimed = sizes.map(size => forks_in(tab, size))
  tab.resize(desktop.width, desktop.height)
  tab.focus(fork(tags.letter(throw.fork)))
  for i, (width, height) in sizes {
    forks = forks_in(tab, (width, height))
    expect forks == unaimed[i]
    expect is_in_view(tab, Screen { width, height }, ".fork, .hand button, .stakes")
    expect bottom(tab.bounding_box(css(".stakes"))) <= bottom(tab.bounding_box(css(".panel")))
    expect not do_touch(forks, tab.bounding_boxes(css(".masthead, .panel")))
  }
}

// Whether the tree's name is all there, and inside its button.
fn is_name_whole(tab: BrowserTab) -> Bool {
  (name, button) =
    (tab.bounding_box(css(".choices span")), tab.bounding_box(css(".choices button")))
  not tab.overflows_horizontally(css("html, .choices, .choices button, .choices span"))
    and button.y <= name.y
    and name.y + name.height <= button.y + button.height
}

test "Grandfather Oak's name is shown whole" {
  tab = open_bout(Bout { site: :puzzle(:grandfather), rival: none }, screen: desktop)
  expect tab.is_visible("9. Grandfather Oak") and is_name_whole(tab)
}

fn wild_sites() -> List<Site> {
  Species.all.map(species => Site.wild(Deal { species, pair_count: 2, seed: 0 }))
}

test "every tree's name is shown whole, on every screen" {
  set_time_limit(120s)
  screen = each(phones + [desktop])
  for site in Puzzle.all.map(puzzle => Site.puzzle(puzzle)) + wild_sites() {
    tab = open_bout(Bout { site, rival: :wren }, screen: screen)
    expect is_name_whole(tab)
    tab.close()
  }
}

// Red's flip-flop and Blue's clog are on B, and Red is aiming the skate at G.
fn aim_at_the_oak() -> BrowserTab {
  tab = open_bout(Bout { site: :puzzle(:grandfather), rival: none }, screen: desktop)
  helpers.throw(tab, "flip-flop", 'B')
  helpers.throw(tab, "clog", 'B')
  helpers.pick(tab, "skate")
  tab.hover(fork('G'))
  tab
}

fn do_touch(some_boxes: [BoundingBox], others: [BoundingBox]) -> Bool {
  some_boxes.any(box => others.any(other => box.overlaps(other)))
}

test "a dip's note reads as a load, and keeps off the next fork" {
  tab = aim_at_the_oak()
  notes = tab.bounding_boxes(css(".change.dip"))
  expect not do_touch(notes, tab.bounding_boxes(css("#fork-3 .tag, #fork-8 .tag")))
  expect tab.texts(css(".change.dip")) == ["load 17 dips", "load 10 dips"]
}

// Looks at the forecast of a skate at each fork in reach, on every puzzle.
fn check_forecasts(screen: Screen, check: fn(BrowserTab)) {
  for puzzle in Puzzle.all {
    tab = open_bout(Bout { site: :puzzle(puzzle), rival: none }, screen: screen)
    game = puzzle.deal.game()
    helpers.pick(tab, "skate")
    for number in 0..game.tree.forks.size {
      if not game.can_reach(number) { continue }
      tab.focus(fork(tags.letter(number)))
      check(tab)
    }

    tab.close()
  }
}

test "no note hides a letter or a tag, or spills out of its own box" {
  set_time_limit(120s)
  check_forecasts(each(desktop, phones[0]), tab => {
    notes = tab.bounding_boxes(css(".change"))
    expect notes == tab.bounding_boxes(css(".change rect"))
    expect not do_touch(notes, tab.bounding_boxes(css(".plate, .pin")))

    // A note sits on the ring round its own tag, and on no other.
    rings = tab.bounding_boxes(css(".tag"))
    expect notes.all(note => rings.count(ring => note.overlaps(ring)) == 1)
  })
}

fn are_apart(boxes: [BoundingBox]) -> Bool {
  boxes.all(box => boxes.count(other => box.overlaps(other)) == 1)
}

fn ghosts_on_the_ground(tab: BrowserTab) -> List<BoundingBox> {
  kid = tab.bounding_box(css(".kid.child-first"))
  tab.bounding_boxes(css(".ghost-shoe")).filter(ghost => ghost.y > kid.y + kid.height / 2.0)
}

test "seven ghosts on the ground can be told apart" {
  tab = aim_at_the_oak()
  ghosts = ghosts_on_the_ground(tab)
  expect ghosts.size == 7 and are_apart(ghosts)

  // Red's flip-flop, skate, sneaker and welly, and Blue's clog, sneaker and welly.
  for (shoe, owner) in [0, 2, 3, 5].map(n => (n, "first")) + [8, 10, 12].map(n => (n, "second")) {
    outline = tab.attribute(css("#shoe-{shoe} .leather"), "d") else panic("a shoe has an outline")
    expect tab.count(css(".ghost-shoe .child-{owner} .leather[d='{outline}']")) == 1
  }
}

test "no forecast piles up its ghosts on the ground, or draws one off the screen" {
  set_time_limit(120s)
  check_forecasts(phones[0], tab => {
    expect are_apart(ghosts_on_the_ground(tab)) and is_in_view(tab, phones[0], ".ghost-shoe")
  })
}

// Looks back, and steps to the last throw by tapping one spot.
fn step_through(screen: Screen, bout: Bout) {
  tab = open_bout(bout, screen: screen)
  tab.tap("Look back")
  buttons = tab.bounding_boxes(css(".stepper button, .summary button"))
  _ = helpers.wait_for_marks(tab)
  for number in 1..=bout.throws.size {
    expect helpers.looked_at(tab) == "Throw {number} of {bout.throws.size}"
    expect tab.count(css(".fork")) == 9 and tab.count(css(".judgment .mark")) == 1
    expect is_in_view(tab, screen, ".fork, .judgment .mark, .stepper button, .actions button")
    expect tab.bounding_boxes(css(".stepper button, .summary button")) == buttons
    expect not tab.overflows_horizontally(css("html, .stepper h2, .actions"))
    tab.finger_down("Next", 10.0, 10.0)
    tab.finger_up()
  }
}

test "a phone shows the forks, the mark, Previous and Next together, and stepping moves none" {
  set_time_limit(120s)
  step_through(
    each(phones),
    each(samples.bumper_bout(), samples.loss_to_wren(), samples.skates_until_dusk(:windfall, 'D')),
  )
}

test "the longest count of throws fits between Previous and Next on a desktop" {
  tab = open_bout(samples.skates_until_dusk(:windfall, 'D'), screen: desktop)
  tab.click("Look back")
  helpers.choose_throw(tab, 20)
  expect not tab.overflows_horizontally(css(".panel, .stepper h2, .actions"))
}

test "on a phone, the tree comes back into view after a press that was scrolled to" {
  set_time_limit(120s)
  (phone, lost) = (each(phones), samples.loss_to_wren())
  tab = open_bout(Bout { ..lost, throws: lost.throws[..2] }, screen: phone)
  expect not is_in_view(tab, phone, ".look-back")
  for press in ["Look back", css(".diary li:last-child button"), "Done", "Look back"] {
    tab.tap(press)
    test_tabs.wait(1s)
    expect is_in_view(tab, phone, ".fork, .stepper button")
  }

  tab.scroll_by(css(".telling"), 0.0, 100.0)
  tab.tap("Try from here")
  expect is_in_view(tab, phone, ".fork, .hand button, .offer")
}

test "after a try, a phone shows the round as well as the offer, which then makes way for Next" {
  phone = each(phones)
  tab = open_bout(samples.skates_until_dusk(:windfall, 'D'), screen: phone)
  look_back = tab.bounding_box("Look back")
  expect look_back.y + look_back.height <= F64(phone.height)
  expect are_apart(tab.bounding_boxes(css(".look-back, .turn h2, .ending")))
  tab.tap("Look back")
  helpers.choose_throw(tab, 20)
  tab.tap("Try from here")
  expect tab.is_visible("Round 10 of 10") and is_in_view(tab, phone, ".round, .offer")
  expect are_apart(tab.bounding_boxes(css(".stage, .turn h2, .round, .offer, .hand button")))
  tab.tap("Look back")
  expect are_apart(tab.bounding_boxes(css(".offer, .stepper > *")))
}

// The oak is the tallest tree, and has the longest name.
const oak = Bout { site: :puzzle(:grandfather), rival: :wren }

test "Copy link is in view, and its words move nothing and hide nothing" {
  screen = each(phones + [desktop])
  tab = open_bout(oak, screen: screen)
  tab.visit(each("/", "/?tree=0"))
  parts = css(".masthead h1, .masthead button, select, .goal, .target, .hand button")
  before = tab.bounding_boxes(parts)
  expect is_in_view(tab, screen, ".copy-link") and not tab.overflows_horizontally(css(".masthead"))
  expect are_apart(tab.bounding_boxes(css(".masthead h1, .masthead button, select, .goal")))
  if screen.is_touched { tab.tap("Copy link") } else { tab.click("Copy link") }
  if screen.is_touched { tap_to_aim(tab, "skate", 'K') } else { tab.hover(fork('K')) }
  expect tab.is_visible("Link copied") and helpers.story(tab).size == 1
  expect is_in_view(tab, screen, ".notices p, .fork, .hand button")
  expect tab.bounding_boxes(css(".target")).all(box => before.has(box))
  notices = tab.bounding_boxes(css(".notices p"))
  expect not do_touch(notices, before + tab.bounding_boxes(css(".fork, .change")))
}

test "a link to copy by hand is shown whole, with the forks and the shoes"
    with Copier = NoClipboard {} {
  screen = each(phones + [desktop])
  tab = open_bout(Bout { rival: none }, screen: screen)
  tab.visit("/?tree=oak-4294967288")
  tab.click("Copy link")
  expect tab.texts(css(".by-hand span")) == ["https://page.test/?tree=oak-4294967288"]
  expect is_in_view(tab, screen, ".by-hand span, .fork, .hand button")
  expect not tab.overflows_horizontally(css("html, .by-hand, .by-hand span"))
  expect not do_touch(tab.bounding_boxes(css(".by-hand")), tab.bounding_boxes(css(".fork")))
}

test "the page fits a phone, with the whole tree and the shoes to throw in view" {
  tab = open_game()
  tab.resize(each(320, 390), 700)
  expect not tab.overflows_horizontally(css("html"))
  shoes = tab.bounding_box(css(".hand"))
  expect shoes.y + shoes.height <= 700.0
}
