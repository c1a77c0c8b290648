// The game that's being played, and each way in which it can change.
import ./address
import ./aiming
import ./animation
import ./hinting
import ./looking
import ./rules/bout { Site }
import ./rules/game { Throw }
import ./rules/orchard
import ./rules/rivals { Rival }
import ./rules/seat { Seat }
import ./saving
import ./words { Voice }

pub live bout = saving.seat.bout
pub live has_offer = saving.seat.offer is not none
pub live voice = Voice { rival: @bout.rival }

live replay = @bout.replay()
pub live has_begun = not @replay.0.is_empty()

// A throw joins the bout as it leaves the hand. Until its cascade has been shown, `turns` and
// `game` are as they were before it, so that the page gives nothing away.
var is_cascading = false
live unshown_turn = if @is_cascading { @replay.0.last() } else { none }
pub live in_the_air = @unshown_turn?.throw
pub live turns = @replay.0[..@replay.0.size - if @is_cascading { 1 } else { 0 }]

// While looking back, it's the game as it was just before the throw that's being looked at.
pub live game = looking.turn?.game else @unshown_turn?.game else @replay.1

live is_throw_due = @game.outcome == :playing and @in_the_air is none and not looking.is_on
pub live can_act = @is_throw_due and @bout.is_person(@game.thrower())
pub live is_rivals_turn = @is_throw_due and not @can_act

// This is a person's only way to throw, so a throw is always the one that was forecast.
pub fn throw_as_aimed() {
  if @can_act and aiming.aim is some(throw) {
    let_fly(throw)
    address.forget_link()
  }
}

// The throw and its stars are saved at once, since the cascade may never be shown to its end.
pub fn let_fly(throw: Throw) {
  saving.save(saving.seat.followed_by(throw))
  if @replay.1.outcome != :playing { saving.award_stars(@bout) }
  @is_cascading = true
  hinting.forget_hint()
}

// Forgets what lasts for just one turn: the throw in the air, the picked shoe and the hint.
pub fn forget_turn() {
  @is_cascading = false
  animation.forget_frame()
  aiming.forget_shoe()
  hinting.forget_hint()
}

// Saves and shows another seat. It forgets the turn, the falling leaves and any looking back.
fn switch_keeping_aim(next: Seat) {
  looking.stop()
  animation.forget_leaves()
  forget_turn()
  saving.save(next)
}

// The same, and it also forgets which fork was pointed at.
pub fn switch_to(next: Seat) {
  aiming.stop_pointing()
  switch_keeping_aim(next)
}

// The aim stays, since U moves neither the pointer nor the focus.
pub fn take_back() {
  if not looking.is_on { switch_keeping_aim(saving.seat.taken_back()) }
}

pub fn start_over() { switch_to(saving.seat.starting(@bout.site, @bout.rival)) }
pub fn play_against(rival: Rival?) { switch_to(saving.seat.starting(@bout.site, rival)) }

pub fn visit(site: Site) {
  // Choosing the tree that's already being played shouldn't lose the game.
  if site != @bout.site { switch_to(saving.seat.starting(site, @bout.rival)) }
  address.forget_link()
}

pub fn visit_wild_tree() {
  visit(:wild(orchard.wild_deal(u32(Random.below(1_000_000)))))
}

pub fn cut_back(kept: Size) { switch_to(saving.seat.cut_back(kept)) }
pub fn take_offer() { switch_to(saving.seat.taking_offer()) }
