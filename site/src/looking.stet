// Looking back at the throws of the game. Nothing here is saved.
import ./aiming
import ./hinting
import ./play
import ./rules/bout { Turn }
import ./rules/marks { Judgment }
import ./thinking

// The number of the throw that's being looked at, from 0.
pub var place: Size? = none

pub live is_on = @place is not none
pub live turn = if @place is some(number) { play.turns.get(number) } else { none }

// At a slip, the throw that a hint would have given.
pub live better = if @turn is some(turn) { judgment_of(turn)?.better } else { none }
pub var is_showing_better = false

// The throw whose forecast and story are shown.
pub live throw = if @is_showing_better { @better } else { @turn?.throw }

pub live can_start = play.has_begun and (play.can_act or play.game.outcome != :playing)

pub fn start() {
  if not @can_start { return }
  hinting.stop_searching()
  go_to(0)
  Window.focus("next-throw")
  show_tree()
}

// In the stacked layout, the button or the list that was pressed may be a scroll away from the
// tree.
fn show_tree() { Window.scroll("html", 0, 0) }

fn go_to(number: Size) {
  if @place != number { @is_showing_better = false }
  @place = number
}

pub fn choose_from_list(number: Size) {
  go_to(number)
  show_tree()
}

pub fn can_step(step: Int) -> Bool {
  @place is some(number) and 0 <= number + step < play.turns.size
}

pub fn step(by_throws: Int) {
  if @place is some(number) and can_step(by_throws) { go_to(number + by_throws) }
}

pub fn toggle_better() {
  @is_showing_better = not @is_showing_better and @better is not none
}

pub fn stop() {
  @place = none
  @is_showing_better = false
}

pub fn finish() {
  stop()
  aiming.stop_pointing()
  Window.focus("look-back")
  show_tree()
}

pub live can_try = @turn is some(turn) and play.bout.is_person(turn.game.thrower())

pub fn try_from_here() {
  if @can_try and @place is some(number) {
    play.cut_back(number)
    show_tree()
  }
}

// A judgment is kept under the position and the throw that it's about, so it can't be shown with
// any other, however late it arrives.
var judgments = Map<Turn, Judgment>()

pub live marks_arrived = @judgments.size

pub fn judgment_of(judged: Turn) -> Judgment? { @judgments.get(judged) }

task judge_throws {
  run while @is_on
  restart on play.bout

  loop {
    number = play.turns.find_where(other => not @judgments.has(other)) else return
    next = copy play.turns[number]
    judgment = await thinking.judge(play.bout, number)
    @judgments[next] = judgment
  }
}
