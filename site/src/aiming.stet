// Which shoe is ready, and which fork it's aimed at.
import ./hinting
import ./looking
import ./play
import ./rules/game { Throw }

var picked: Size? = none

// The shoe that's ready to throw: the one that was picked, or else the thrower's first.
pub live shoe = looking.throw?.shoe else @picked_shoe

live picked_shoe = match @picked {
  some(number) if play.game.can_throw(number) => @picked
  else => play.game.throws().first()?.shoe
}

// A rival and a hint ready a shoe with this. A person has to `pick` one.
pub fn make_ready(number: Size) { @picked = number }

pub fn forget_shoe() { @picked = none }

pub fn can_pick(number: Size) -> Bool { play.can_act and play.game.can_throw(number) }

pub fn pick(number: Size) {
  if can_pick(number) { make_ready(number) }
}

pub fn pick_next() {
  ready = @shoe else return
  at_hand = play.game.throws().map(throw => throw.shoe)
  pick(at_hand.first_where(number => number > ready) else at_hand[0])
}

// The fork that has the pointer or the focus.
var pointed: Size? = none

pub fn point_at(fork: Size) { @pointed = fork }

pub fn stop_pointing() { @pointed = none }

pub fn point_away_from(fork: Size) {
  if @pointed == fork { @pointed = none }
}

// The throw that's being considered, or looked back at.
pub live aim = looking.throw
  else if @pointed is some(fork) { throw_to(fork) } else { hinting.hinted_throw }

// Throwing the ready shoe at a fork, if that can be done now.
pub fn throw_to(fork: Size) -> Throw? {
  throw = Throw { shoe: try @shoe, fork }
  if play.can_act and play.game.allows(throw) { throw } else { none }
}
