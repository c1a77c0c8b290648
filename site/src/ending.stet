// How a game ended, and where to go from there.
import ./play

pub view Ending() {
  live has_beaten_rival = play.bout.rival is not none and play.game.outcome == :won(:first)

  <div class="ending">
    if @has_beaten_rival and play.bout.site is :puzzle(_) and play.bout.rival is some(rival) {
      <p class="prize" role="img" aria-label={rival.stars().with_noun("star", "stars")}>
        {"★".repeat(rival.stars())}
      </p>
    }
    if play.turns.last() is some(turn) {
      <p class="verdict">{play.voice.verdict(turn.game, turn.throw)}</p>
    }
    <div class="row">
      if @has_beaten_rival {
        <Onward class="primary" autofocus/>
        if play.bout.rival?.tougher() is some(rival) {
          <button on.click={play.play_against(rival)}>"Try {rival.label} here"</button>
        }
      } else {
        <button class="primary" autofocus on.click={play.start_over()}>"Play again"</button>
        <Onward/>
      }
    </div>
  </div>
}

view Onward(...button) {
  live next = if play.bout.site is :puzzle(puzzle) { puzzle.next() } else { none }

  <button
    on.click={
      if @next is some(puzzle) { play.visit(:puzzle(puzzle)) } else { play.visit_wild_tree() }
    }
    ...
  >
    if @next is none { "Find a wild tree" } else { "Next tree" }
  </button>
}
