// Searching for a throw or a mark on another core. It's behind a port so that a test can take that
// away.
import worker
import ./rules/bout { Bout }
import ./rules/marks { Judgment }
import ./rules/rivals { Advice, Foresight }

pub port Thinker {
  advise(bout: Bout, foresight: Foresight, seed: Int) within forever -> advised(Advice?) | no_worker
  judge(bout: Bout, place: Size) within forever -> judged(Judgment) | no_worker
}

pub data Worker {}

pub Worker is Thinker {
  fn advise(self, bout: Bout, foresight: Foresight, seed: Int) -> Thinker.advise {
    game = bout.replay().1
    :advised(await worker.run(() => rivals.advise(game, foresight, seed)) else return :no_worker)
  }

  fn judge(self, bout: Bout, place: Size) -> Thinker.judge {
    turn = copy bout.replay().0[place]
    :judged(await worker.run(() => marks.judge(turn.game, turn.throw)) else return :no_worker)
  }
}

// Gives none if the browser has no worker to offer.
pub fn in_worker(bout: Bout, foresight: Foresight, seed: Int) -> Advice? {
  :advised(advice) = await Thinker.advise(bout, foresight, seed) else return none
  advice
}

pub fn judge_in_worker(bout: Bout, place: Size) -> Judgment? {
  :judged(judgment) = await Thinker.judge(bout, place) else return none
  judgment
}
