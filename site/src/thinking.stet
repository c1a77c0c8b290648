// Searching for a throw or a mark. A deep search can take seconds, so it runs in a worker, on
// another core. If the browser has none to offer, it runs here, and holds up the page.
import worker
import ./looking
import ./rules/bout { Bout }
import ./rules/marks { Judgment }
import ./rules/rivals { Advice, Foresight }

// The throw to make next in a bout, which is none only if its game is over.
pub fn advise(bout: Bout, foresight: Foresight, seed: Int) -> Advice? {
  match await Thinker.advise(bout, foresight, seed) {
    :advised(advice) => advice
    else => rivals.advise(bout.replay().1, foresight, seed)
  }
}

// The judgment of one of a bout's throws, counting from 0.
pub fn judge(bout: Bout, place: Size) -> Judgment {
  match await Thinker.judge(bout, place) {
    :judged(judgment) => judgment
    else => {
      await give_way_to_stepping()
      turn = copy bout.replay().0[place]
      marks.judge(turn.game, turn.throw)
    }
  }
}

// Marks are worked out one after another. So each lets any press through first, and after a step
// it waits until the stepping has stopped.
fn give_way_to_stepping() {
  var pause = 100ms
  loop {
    before = copy looking.place
    await sleep(pause)
    if looking.place == before { return }
    pause = 1s
  }
}

// The worker is behind a port so that a test can take it away.
pub port Thinker {
  advise(bout: Bout, foresight: Foresight, seed: Int) within forever -> advised(Advice?) | no_worker
  judge(bout: Bout, place: Size) within forever -> judged(Judgment) | no_worker
}

pub data Worker {}

pub Worker is Thinker {
  fn advise(self, bout: Bout, foresight: Foresight, seed: Int) -> Thinker.advise {
    game = bout.replay().1
    :advised(await worker.run(() => rivals.advise(game, foresight, seed)) else return :no_worker)
  }

  fn judge(self, bout: Bout, place: Size) -> Thinker.judge {
    turn = copy bout.replay().0[place]
    :judged(await worker.run(() => marks.judge(turn.game, turn.throw)) else return :no_worker)
  }
}
