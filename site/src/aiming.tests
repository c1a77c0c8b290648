// Aiming and throwing, with the controls mixed in any order.
import random
import test_tabs { BrowserTab, css, wait }
import ./helpers {
  Screen, desktop, diary, first_loads, fork, headline, is_over, loads, open_game, read_hint, story,
  tap_to_aim, throw, wait_for_calm,
}
import ./keys

with test_tabs

// With only three forks, the mouse and the focus are often on the same one.
const letters: List<Char> = ['A', 'D', 'F']

fn focused_fork(tab: BrowserTab) -> Char? {
  tab.texts(css(".fork:focus .letter")).first().map(letter => Char(letter[0]))
}

fn is_forecast(tab: BrowserTab, letter: Char) -> Bool {
  story(tab).any(words => words.contains(" lands on {letter}."))
}

fn expect_throw_only_if_forecast(tab: BrowserTab, letter: Char, press: fn()) {
  (before, forecast) = (diary(tab), if is_forecast(tab, letter) { story(tab) } else { [] })
  press()
  wait_for_calm(tab)
  expect diary(tab) == forecast + before
  if forecast.is_empty() { expect is_forecast(tab, letter) }
}

type Step = hover | hover_away | focus | click | enter | space | next_shoe | hint | undo

test "a press on a fork makes the throw that's forecast there, or else only aims" {
  set_time_limit(120s)
  tab = open_game()
  var rng = random.new(each(0..4)), hovered: Char? = none
  tab.focus(fork('A'))
  for _ in 0..40 {
    letter = letters[rng.below(letters.size)]
    step = Step.all[rng.below(Step.all.size)]
    match step {
      :hover => {
        tab.hover(fork(letter))
        hovered = letter
      }
      :hover_away => {
        tab.hover(css("h1"))
        hovered = none
      }
      :focus => tab.focus(fork(letter))
      :click => expect_throw_only_if_forecast(tab, hovered else continue, () => {
        tab.pointer_down()
        tab.pointer_up()
      })
      :enter | :space => expect_throw_only_if_forecast(
        tab,
        focused_fork(tab) else continue,
        () => tab.press(step.name),
      )
      :next_shoe => tab.press("s")
      :hint => {
        tab.press("h")
        wait(1s)
      }
      :undo => tab.press("u")
    }

    if is_over(tab) { tab.press("u") }
  }
}

test "the fork that has the focus is still forecast after U, and after a second hint" {
  tab = open_game()
  tab.focus(fork('F'))
  for key in each(["enter", "u"], ["h", "h"]) {
    tab.press(key)
    wait(2s)
  }

  tab.press("s")
  expect is_forecast(tab, 'F')
}

test "with the keys alone, the fork that has the focus is always forecast" {
  set_time_limit(120s)
  tab = open_game()
  presses = keys.commands.map(command => Text(command.keys)) + ["enter", "tab", "shift+tab"]
  var rng = random.new(each(0..4))
  for _ in 0..40 {
    if focused_fork(tab) is none { tab.focus(fork('F')) }
    tab.press(presses[rng.below(presses.size)])
    wait(500ms)
    wait_for_calm(tab)
    if is_over(tab) { tab.click("Play again") }
    expect is_forecast(tab, focused_fork(tab) else continue)
  }
}

test "the Undo button leaves no forecast behind, not even a hint's" {
  tab = open_game()
  helpers.throw(tab, "flip-flop", 'A')
  _ = helpers.read_hint(tab)
  expect story(tab).size == 1
  tab.click("Undo")
  expect story(tab).is_empty()
}

test "a finger's first tap on a fork aims, and its second throws" {
  tab = open_game()
  tab.tap(fork('A'))
  tab.tap(fork('B'))
  wait(2s)
  expect story(tab) == ["Red’s flip-flop lands on B. Nothing dips."] and loads(tab) == first_loads
  tab.tap(fork('B'))
  wait_for_calm(tab)
  expect loads(tab) == "0/7 1/3 0/4 0/2 8/11 4/6 4/5 2/3 2/2"

  // The next child has to aim for themselves.
  tab.tap(fork('B'))
  wait(2s)
  expect headline(tab) == "Blue’s throw"
}

test "the keyboard aims by the focus, and throws by Enter" {
  tab = open_game()
  tab.focus(fork('A'))
  tab.press("tab")
  expect story(tab) == ["Red’s flip-flop lands on B. Nothing dips."]
  tab.press("enter")
  wait_for_calm(tab)
  expect loads(tab) == "0/7 1/3 0/4 0/2 8/11 4/6 4/5 2/3 2/2"
}

test "Enter doesn't throw at the last fork to be clicked while another is forecast" {
  tab = open_game()
  throw(tab, "clog", 'G')
  throw(tab, "flip-flop", 'D')
  tab.hover(fork('F'))
  tab.press("s")
  tab.press("s")
  expect tab.is_visible("That’s a pair. This throw wins!")
  tab.press("enter")
  wait_for_calm(tab)
  expect diary(tab).size == 2 and story(tab)[0].starts_with("Red’s skate lands on D.")
}

test "a click doesn't throw at the fork under a resting mouse while a hint is forecast" {
  tab = open_game()
  helpers.pick(tab, "clog")
  tab.hover(fork('A'))
  tab.press("h")
  wait(1s)
  expect story(tab)[0].starts_with("Red’s skate lands on F.")
  tab.pointer_down()
  tab.pointer_up()
  wait_for_calm(tab)
  expect diary(tab).is_empty() and story(tab) == ["Red’s skate lands on A. Nothing dips."]
}

test "on a touch screen, the Throw button makes the aimed throw, and leaves no forecast" {
  tab = open_game(screen: Screen { width: 390, height: 664 })
  tap_to_aim(tab, "clog", 'G')
  tab.tap("Throw")
  wait_for_calm(tab)
  expect headline(tab) == "Blue’s throw" and story(tab).is_empty()
  expect tab.count(css(".change, .trail")) == 0
  expect diary(tab)
    == ["Red’s clog lands on G. Branch G dips, then B. Red gets back a clog and a sneaker."]
}

test "with only a mouse, there's a Throw button just for a hint" {
  tab = open_game(screen: desktop)
  tab.hover(fork('A'))
  expect story(tab) == ["Red’s flip-flop lands on A. Nothing dips."] and not tab.is_visible("Throw")
  _ = read_hint(tab)
  tab.click("Throw")
  wait_for_calm(tab)
  expect headline(tab) == "Blue’s throw" and diary(tab).size == 1
  expect diary(tab)[0].starts_with("Red’s skate lands on F.")
}
