// The sentences that the page says about a game.
import ./picture/tags { letter }
import ./rules/game { Game }
import ./rules/shoes { Child }

pub fn name(child: Child) -> Text {
  if child == :first { "Red" } else { "Blue" }
}

pub fn headline(game: Game) -> Text {
  match game.outcome {
    :playing => "{name(game.thrower())}’s throw"
    :won(child) => "{name(child)} wins!"
    :out_of_shoes => "Nothing left to throw"
    :called_in => "Called in for supper"
  }
}

// What a screen reader calls a fork.
pub fn fork_label(game: Game, fork: Size) -> Text {
  branch = game.tree.forks[fork]
  root = branch.parent.map(parent => "{letter(parent)}") else "the trunk"
  held = game.shoes
    .filter(shoe => shoe.fork == fork)
    .map(shoe => "{color(shoe.owner)} {shoe.kind.label}")
  var label = "Fork {letter(fork)}, growing from {root}, bears {game.tree.loads(game.shoes)[fork]} of {branch.limit}"
  if not held.is_empty() { label.add(", holds {list(held)}") }
  if not game.can_reach(fork) { label.add(", out of reach") }
  label
}

fn color(child: Child) -> Str {
  if child == :first { "a red" } else { "a blue" }
}

fn list(items: [Text]) -> Text {
  last = items.last() else return ""
  if items.size == 1 { last } else { "{items[..items.size - 1].join(", ")} and {last}" }
}
