// The controls beside the tree.
import icons { Icon }
import ./picture/footwear { ShoeArt }
import ./play
import ./rules/game { rounds }
import ./words

pub view Panel() {
  <section class="panel" aria-label="The game">
    <div class="turn child-{play.game.thrower().name}">
      <h2 role="status">{words.headline(play.game)}</h2>
      if play.game.outcome == :playing {
        <p class="round">"Round {play.game.turns_taken / 2 + 1} of {rounds}"</p>
      }
    </div>
    if play.game.outcome == :playing { <Hand/> }
    <div class="tools">
      <button
        disabled={play.turns.is_empty() and play.in_the_air is none}
        on.click={play.start_over()}
      >
        <Icon name={icons.rotate_ccw}/>"Start over"
      </button>
    </div>
  </section>
}

view Hand() {
  <div class="hand child-{play.game.thrower().name}" role="group" aria-label="Shoes to throw">
    for number, shoe in play.game.shoes key number {
      if not play.game.can_throw(number) { continue }
      <button
        class="plain"
        aria-label="{shoe.kind.label}, weighs {shoe.kind.weight}"
        aria-pressed={play.shoe == number}
        disabled={not play.can_act}
        on.click={play.pick(number)}
      >
        <svg viewBox="-34 -33 68 54" aria-hidden="true"><ShoeArt shoe={shoe}/></svg>
        <span>{shoe.kind.label}</span>
        <b>"{shoe.kind.weight}"</b>
      </button>
    }
  </div>
}
