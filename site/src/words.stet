// The sentences that the page says about a game.
import ./picture/tags { letter }
import ./rules/bout { Bout, Site }
import ./rules/forecast { Forecast }
import ./rules/game { Game, Throw, rounds }
import ./rules/marks { Mark }
import ./rules/rivals { Prospect, Rival }
import ./rules/shoes { Child, Kind, has_pair }

// Against a rival the first child is "you". Between friends, each goes by their color.
pub data Voice { rival: Rival? }

fn Voice.is_you(self, child: Child) -> Bool { child == :first and @rival is not none }

pub fn Voice.name(self, child: Child) -> Text {
  if @rival is some(rival) {
    return if child == :first { "You" } else { rival.label }
  }

  if child == :first { "Red" } else { "Blue" }
}

fn Voice.whose(self, child: Child) -> Text {
  if @is_you(child) { "Your" } else { "{@name(child)}’s" }
}

// A child and whichever form of a verb agrees with them, as in "You win" or "Pip wins".
fn Voice.does(self, child: Child, you_do: Str, one_does: Str) -> Text {
  "{@name(child)} {if @is_you(child) { you_do } else { one_does }}"
}

pub fn Voice.headline(self, game: Game) -> Text {
  match game.outcome {
    :playing => "{@whose(game.thrower())} throw"
    :won(child) => "{@does(child, "win", "wins")}!"
    :out_of_shoes => "Nothing left to throw"
    :called_in => "Called in for supper"
  }
}

// What a screen reader calls a fork.
pub fn fork_label(game: Game, fork: Size) -> Text {
  branch = game.tree.forks[fork]
  root = branch.parent.map(parent => "{letter(parent)}") else "the trunk"
  held = game.shoes
    .filter(shoe => shoe.fork == fork)
    .map(shoe => "{color(shoe.owner)} {shoe.kind.label}")
  var label = "Fork {letter(fork)}, growing from {root}, bears {game.tree.loads(game.shoes)[fork]} of {branch.limit}"
  if not held.is_empty() { label.add(", holds {list(held)}") }
  if not game.can_reach(fork) { label.add(", out of reach") }
  label
}

fn color(child: Child) -> Str {
  if child == :first { "a red" } else { "a blue" }
}

fn list(items: [Text]) -> Text {
  last = items.last() else return ""
  if items.size == 1 { last } else { "{items[..items.size - 1].join(", ")} and {last}" }
}

// A throw and all that comes of it, as in "Red’s clog lands on G. Branch G dips, then B. Red…".
pub fn Voice.story(self, game: Game, throw: Throw) -> Text {
  forecast = Forecast.of(game, throw)
  shoe = game.shoes[throw.shoe]
  var sentences: List<Text> = [
    "{@whose(shoe.owner)} {shoe.kind.label} lands on {letter(throw.fork)}.",
  ]
  sentences.push(dips(forecast))
  for child in [game.thrower(), game.thrower().other()] {
    kinds = forecast.returns_to(child)
    if not kinds.is_empty() {
      sentences.push("{@does(child, "get", "gets")} back {some_shoes(kinds)}.")
    }
  }

  if forecast.after.outcome == :playing and forecast.after.thrower() == game.thrower() {
    sentences.push(
      "{@does(game.thrower().other(), "miss", "misses")} a turn, with nothing to throw."
    )
  }

  sentences.join(" ")
}

fn dips(forecast: Forecast) -> Text {
  branches = forecast.dips.map(dip => "{letter(dip.branch)}")
  match branches {
    [] => "Nothing dips."
    [only] => "Branch {only} dips."
    else => "Branch {branches[0]} dips, then {branches[1..].join(", then ")}."
  }
}

fn some_shoes(kinds: [Kind]) -> Text {
  list(Kind.all.filter(kind => kinds.has(kind)).map(kind => {
    if kinds.count(other => other == kind) == 1 { "a {kind.label}" } else { "both {kind.plural}" }
  }))
}

// A warning or a promise, if a throw would end the game.
pub fn Voice.stakes(self, game: Game, throw: Throw) -> Text? {
  match game.after(throw).outcome {
    :playing => none
    :won(child) if child == game.thrower() => "That’s a pair. This throw wins!"
    :won(child) => "Careful! This throw gives {@name(child)} the win."
    :out_of_shoes | :called_in => "This throw ends the game in a draw."
  }
}

pub table prospect(prospect: Prospect) -> Text {
  :wins_within(1)      => "Here’s the one:"
  :wins_within(throws) => "A sure win in {throws} throws:"
  :open                => "No win in sight, but safe for now:"
  :bleak               => "Bleak, but this holds out longest:"
}

pub table mark(mark: Mark) -> Text {
  :wins                      => "Wins"
  :sure_win(throws)          => "Sure win in {throws}"
  :missed_win(throws, false) => "Missed a win in {throws}"
  :missed_win(throws, true)  => "Missed a win in {throws}, and walked into a loss"
  :no_way_out                => "No way out"
  :walked_into_loss          => "Walked into a loss"
  :draws                     => "Draws"
  :safe                      => "Safe for now"
}

pub fn instead_of(game: Game, slip: Throw) -> Text {
  "The {game.shoes[slip.shoe].kind.label} at {letter(slip.fork)} was the slip. This is better:"
}

// Why a game is over, given its last throw.
pub fn Voice.verdict(self, game: Game, throw: Throw) -> Text {
  end = game.after(throw)
  match end.outcome {
    :playing => ""
    :out_of_shoes => "Every shoe is up the tree, so it’s a draw."
    :called_in => "{rounds} rounds have gone by with no pair down, so it’s a draw."
    :won(child) if not has_pair(end.shoes, child.other()) =>
      "{@does(child, "walk", "walks")} home in a matching pair."
    :won(_) if is_dead_heat(game, throw) =>
      "Both pairs landed together, and that goes against the thrower."
    :won(child) => "{@whose(child)} pair landed just before the other."
  }
}

fn is_dead_heat(game: Game, throw: Throw) -> Bool {
  game.spills(throw).all(spill => has_pair(spill.shoes, :first) == has_pair(spill.shoes, :second))
}

pub fn title(site: Site) -> Text {
  match site {
    :puzzle(puzzle) => "{Int(puzzle) + 1}. {puzzle.title}"
    :wild(deal) => "A wild {deal.species.name}"
  }
}

pub fn goal(bout: Bout) -> Text {
  own = if bout.rival is none { "your" } else { "your red" }
  pair = if bout.site.deal().pair_count == 1 { "sneakers" } else { "sneakers or wellies" }
  aim = "Overload branches to get both {own} {pair} down first."
  :puzzle(puzzle) = bout.site else return aim
  "{aim} A sure win takes {puzzle.par} throws."
}
