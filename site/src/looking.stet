// Looking back at the throws of the game. Nothing here is saved, and nothing here changes the game.
import ./play

// The number of the throw that's being looked at, from 0.
pub var place: Size? = none

pub live is_on = @place is not none
pub live turn = if @place is some(number) { play.turns.get(number) } else { none }

// The throw whose forecast and story are shown.
pub live throw = @turn?.throw

pub live can_start = play.has_begun and (play.can_act or play.game.outcome != :playing)

pub fn start() {
  if not @can_start { return }
  play.stop_searching()
  go_to(0)
  Window.focus("next-throw")
}

pub fn go_to(number: Size) { @place = number }

pub fn can_step(step: Int) -> Bool {
  @place is some(number) and 0 <= number + step < play.turns.size
}

pub fn step(by_throws: Int) {
  if @place is some(number) and can_step(by_throws) { go_to(number + by_throws) }
}

pub fn stop() { @place = none }

pub fn finish() {
  stop()
  play.stop_pointing()
  Window.focus("look-back")
}
