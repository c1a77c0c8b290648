// Searching for a throw on another core. It's behind a port so that a test can take that away.
import worker
import ./rules/bout { Bout }
import ./rules/rivals { Advice, Foresight }

pub port Thinker {
  advise(bout: Bout, foresight: Foresight, seed: Int) within forever -> advised(Advice?) | no_worker
}

pub data Worker {}

pub Worker is Thinker {
  fn advise(self, bout: Bout, foresight: Foresight, seed: Int) -> Thinker.advise {
    game = bout.replay().1
    :advised(await worker.run(() => rivals.advise(game, foresight, seed)) else return :no_worker)
  }
}

// Gives none if the browser has no worker to offer.
pub fn in_worker(bout: Bout, foresight: Foresight, seed: Int) -> Advice? {
  :advised(advice) = await Thinker.advise(bout, foresight, seed) else return none
  advice
}
