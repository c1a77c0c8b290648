// Asking for a hint, and aiming the throw that it gives.
import ./aiming
import ./play
import ./rules/rivals { Advice, hint_foresight }
import ./thinking

pub type Hint = unasked | wanted | given(Advice)

pub var hint = Hint.unasked

// A hint is for one shoe, so it's put aside while another is picked.
pub live hinted_throw = match @hint {
  :given(advice) if play.can_act and aiming.shoe == advice.throw.shoe => some(advice.throw)
  else => none
}

pub fn ask_for_hint() {
  if play.can_act { @hint = :wanted }
}

pub fn stop_searching() {
  if @hint == :wanted { forget_hint() }
}

pub fn forget_hint() { @hint = :unasked }

task find_hint {
  run while @hint == :wanted
  restart on play.bout

  advice = await thinking.advise(play.bout, hint_foresight, 0) else return
  aiming.make_ready(advice.throw.shoe)
  aiming.point_at(advice.throw.fork)
  @hint = :given(advice)

  // Enter throws at the fork that has the focus, which should be the one that's forecast.
  Window.focus("fork-{advice.throw.fork}")
}
