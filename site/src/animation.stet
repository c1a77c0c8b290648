// Showing the throw that's in the air, a frame at a time.
import ./aiming
import ./picture/film
import ./picture/pose { Pose }
import ./play
import ./sounds

var frame: Pose? = none

// Where every fork and shoe is to be drawn.
pub live now = @frame else film.ready(play.game, aiming.shoe)

pub fn forget_frame() { @frame = none }

// The branches that the latest throw has dipped, which shed a few leaves.
pub var shaken: List<Size> = []

pub fn forget_leaves() { @shaken = [] }

task play_out_throw {
  restart on play.in_the_air

  throw = play.in_the_air else return
  forget_leaves()
  for beat in film.beats(play.game, throw) {
    if beat.motion is :dip(branch) { @shaken.push(branch) }
    sounds.accompany(beat.motion)
    await show(beat)
  }

  play.forget_turn()
  if play.game.outcome != :playing {
    sounds.finish(play.game.outcome is :won(child) and play.bout.is_person(child))
  }
}

fn show(beat: film.Beat) {
  is_still = Window.matches_media("(prefers-reduced-motion: reduce)")
  var last_frame = await Window.next_frame(), progress = 0.0
  while progress < 1.0 {
    @frame = if is_still { beat.to } else { beat.at(progress) }
    time = await Window.next_frame()

    // A hidden tab gets no frames, so a long gap counts as a short one.
    progress += min(time - last_frame, 100.0) / 1000.0 / film.seconds(beat.motion)
    last_frame = time
  }
}
