// A rival's turn.
import ./aiming
import ./play
import ./thinking

task throw_for_rival {
  run while play.is_rivals_turn
  restart on play.bout

  rival = play.bout.rival else return
  advice = await thinking.advise(play.bout, rival.foresight, Random.below(1_000_000)) else return

  // The pauses give a person time to see what has just happened, and which shoe is coming.
  await sleep(500ms)
  aiming.make_ready(advice.throw.shoe)
  await sleep(600ms)
  play.let_fly(advice.throw)
}
