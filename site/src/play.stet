// The game that's being played, and all that can be done to it.
import ./address
import ./looking
import ./picture/film
import ./picture/pose { Pose }
import ./rules/bout { Site }
import ./rules/game { Throw }
import ./rules/orchard
import ./rules/rivals { Advice, Foresight, Rival }
import ./rules/seat { Seat }
import ./saving
import ./sounds
import ./thinking
import ./words { Voice }

pub live bout = saving.seat.bout
live replay = @bout.replay()
pub live voice = Voice { rival: @bout.rival }

// A throw joins the bout as it leaves the hand. Until its cascade has been shown, `turns` and
// `game` are as they were before it, so that the page gives nothing away.
var is_cascading = false
live unshown_turn = if @is_cascading { @replay.0.last() } else { none }
pub live in_the_air = @unshown_turn?.throw
pub live turns = @replay.0[..@replay.0.size - if @is_cascading { 1 } else { 0 }]

// While looking back, it's the game as it was just before the throw that's being looked at.
pub live game = looking.turn?.game else @unshown_turn?.game else @replay.1

var frame: Pose? = none

// The branches that the latest throw has dipped, which shed a few leaves.
pub var shaken: List<Size> = []

pub live now = @frame else film.ready(@game, @shoe)
live is_throw_due = @game.outcome == :playing and @in_the_air is none and not looking.is_on
pub live can_act = @is_throw_due and @bout.is_person(@game.thrower())
pub live is_rivals_turn = @is_throw_due and not @can_act

var picked: Size? = none

// The shoe that's ready to throw: the one that was picked, or else the thrower's first.
pub live shoe = looking.throw?.shoe else @picked_shoe

live picked_shoe = match @picked {
  some(number) if @game.can_throw(number) => @picked
  else => @game.throws().first()?.shoe
}

// The fork that has the pointer or the focus.
var pointed: Size? = none

// The throw that's being considered, or looked back at.
pub live aim = looking.throw
  else if @pointed is some(fork) { throw_to(fork) } else { @hinted_throw }

pub type Hint = unasked | wanted | given(Advice)

pub var hint = Hint.unasked

// A hint is for one shoe, so it's put aside while another is picked.
pub live hinted_throw = match @hint {
  :given(advice) if @can_act and @shoe == advice.throw.shoe => some(advice.throw)
  else => none
}

// Throwing the ready shoe at a fork, if that can be done now.
pub fn throw_to(fork: Size) -> Throw? {
  throw = Throw { shoe: try @shoe, fork }
  if @can_act and @game.allows(throw) { throw } else { none }
}

pub fn can_pick(number: Size) -> Bool { @can_act and @game.can_throw(number) }

pub fn pick(number: Size) {
  if can_pick(number) { @picked = number }
}

pub fn pick_next() {
  ready = @shoe else return
  at_hand = @game.throws().map(throw => throw.shoe)
  pick(at_hand.first_where(number => number > ready) else at_hand[0])
}

pub fn point_at(fork: Size) { @pointed = fork }

pub fn stop_pointing() { @pointed = none }

pub fn point_away_from(fork: Size) {
  if @pointed == fork { @pointed = none }
}

// This is a person's only way to throw, so a throw is always the one that was forecast.
pub fn throw_as_aimed() {
  if @can_act and @aim is some(throw) {
    let_fly(throw)
    address.forget_link()
  }
}

// The throw and its stars are saved at once, since the cascade may never be shown to its end.
fn let_fly(throw: Throw) {
  next = saving.seat.followed_by(throw)
  saving.save(next)
  if @replay.1.outcome != :playing { saving.award_stars(next.bout) }
  @is_cascading = true
  @hint = :unasked
}

task throw_for_rival {
  run while @is_rivals_turn
  restart on @bout

  rival = @bout.rival else return
  advice = await thinking.advise(@bout, rival.foresight, Random.below(1_000_000)) else return

  // The pauses give a person time to see what has just happened, and which shoe is coming.
  await sleep(500ms)
  @picked = advice.throw.shoe
  await sleep(600ms)
  let_fly(advice.throw)
}

pub fn ask_for_hint() {
  if @can_act { @hint = :wanted }
}

pub fn stop_searching() {
  if @hint == :wanted { @hint = :unasked }
}

task find_hint {
  run while @hint == :wanted
  restart on @bout

  advice = await thinking.advise(@bout, rivals.hint_foresight, 0) else return
  @picked = advice.throw.shoe
  @pointed = advice.throw.fork
  @hint = :given(advice)

  // Enter throws at the fork that has the focus, which should be the one that's forecast.
  Window.focus("fork-{advice.throw.fork}")
}

task play_out_throw {
  restart on @in_the_air

  throw = @in_the_air else return
  @shaken = []
  for beat in film.beats(@game, throw) {
    if beat.motion is :dip(branch) { @shaken.push(branch) }
    sounds.accompany(beat.motion)
    await show(beat)
  }

  end_turn()
  if @game.outcome != :playing {
    sounds.finish(@game.outcome is :won(child) and @bout.is_person(child))
  }
}

fn show(beat: film.Beat) {
  is_still = Window.matches_media("(prefers-reduced-motion: reduce)")
  var last_frame = await Window.next_frame(), progress = 0.0
  while progress < 1.0 {
    @frame = if is_still { beat.to } else { beat.at(progress) }
    time = await Window.next_frame()

    // A hidden tab gets no frames, so a long gap counts as a short one.
    progress += min(time - last_frame, 100.0) / 1000.0 / film.seconds(beat.motion)
    last_frame = time
  }
}

// Forgets all that belonged to the turn that was under way.
fn end_turn() {
  @is_cascading = false
  @frame = none
  @picked = none
  @hint = :unasked
}

fn switch_keeping_aim(next: Seat) {
  looking.stop()
  @shaken = []
  end_turn()
  saving.save(next)
}

pub fn switch_to(next: Seat) {
  stop_pointing()
  switch_keeping_aim(next)
}

pub live has_begun = not @replay.0.is_empty()

// The aim stays, since U moves neither the pointer nor the focus.
pub fn take_back() {
  if not looking.is_on { switch_keeping_aim(saving.seat.taken_back()) }
}

pub fn start_over() { switch_to(saving.seat.starting(@bout.site, @bout.rival)) }
pub fn play_against(rival: Rival?) { switch_to(saving.seat.starting(@bout.site, rival)) }

pub fn visit(site: Site) {
  // Choosing the tree that's already being played shouldn't lose the game.
  if site != @bout.site { switch_to(saving.seat.starting(site, @bout.rival)) }
  address.forget_link()
}

pub fn visit_wild_tree() {
  visit(:wild(orchard.wild_deal(u32(Random.below(1_000_000)))))
}

pub fn cut_back(kept: Size) { switch_to(saving.seat.cut_back(kept)) }

pub live has_offer = saving.seat.offer is not none

pub fn take_offer() { switch_to(saving.seat.taking_offer()) }
