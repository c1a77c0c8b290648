// The game that's being played, and all that can be done to it.
import ./rules/bout { Bout }
import ./rules/game { Throw }

pub var bout = Bout {}

live replay = @bout.replay()
pub live turns = @replay.0
pub live game = @replay.1

var picked: Size? = none

// The shoe that's ready to throw: the one that was picked, or else the thrower's first.
pub live shoe = match @picked {
  some(number) if @game.can_throw(number) => @picked
  else => @game.throws().first()?.shoe
}

pub fn pick(number: Size) { @picked = number }

pub fn throw_at(fork: Size) {
  number = @shoe else return
  throw = Throw { shoe: number, fork }
  if not @game.allows(throw) { return }
  @bout.throws.push(throw)
  @picked = none
}

pub fn start_over() {
  @bout.throws.clear()
  @picked = none
}
