// The controls beside the tree.
import icons { Icon }
import ./aiming
import ./ending { Ending }
import ./hinting
import ./look_back { LookBack, MarkOf }
import ./looking
import ./picture/footwear { ShoeArt }
import ./play
import ./rules/game { rounds }
import ./scrolling
import ./words

pub view Panel() {
  <section
    class="panel"
    class.has-offer={play.has_offer and not looking.is_on}
    class.is-over={play.game.outcome != :playing}
    aria-label="The game"
  >
    if looking.place is some(place) and looking.turn is some(turn) {
      <LookBack place={place} turn={turn}/>
    } else {
      <Standing/>
    }
    <div class="tools">
      <button
        disabled={not play.can_act}
        aria-busy={hinting.hint == :wanted}
        on.click={hinting.ask_for_hint()}
      >
        <Icon name={icons.lightbulb}/>"Hint"
      </button>
      <button
        disabled={not play.has_begun or looking.is_on}
        on.click={
          play.take_back()
          aiming.stop_pointing()
        }
      >
        <Icon name={icons.undo_2}/>"Undo"
      </button>
      <button disabled={not play.has_begun} on.click={play.start_over()}>
        <Icon name={icons.rotate_ccw}/>"Start over"
      </button>
    </div>
    if not looking.is_on {
      <button
        id="look-back"
        class="look-back"
        disabled={not looking.can_start}
        on.click={looking.start()}
      >
        <Icon name={icons.search}/>"Look back"
      </button>
    }
    if play.has_offer {
      <button class="offer" on.click={play.take_offer()}>
        <Icon name={icons.history}/>"Back to last game"
      </button>
    }
    if not play.turns.is_empty() { <Diary/> }
  </section>
}

// Whose throw it is and what they can do, or how the game ended.
view Standing() {
  live leader = if play.game.outcome is :won(winner) { winner } else { play.game.thrower() }

  <div class="turn child-{@leader.name}">
    <h2 role="status">{play.voice.headline(play.game)}</h2>
    if play.game.outcome == :playing {
      <p class="round">"Round {play.game.turns_taken / 2 + 1} of {rounds}"</p>
    }
  </div>
  if play.game.outcome == :playing {
    <Hand/>
    <Outlook/>
  } else {
    <Ending/>
  }
}

// What the throw that's being considered would do.
view Outlook() {
  live is_hinted = aiming.aim is not none and aiming.aim == hinting.hinted_throw

  <div class="outlook" class.hinted={@is_hinted} aria-live="polite">
    if hinting.hint == :wanted {
      <p class="muted">"Searching the cascades…"</p>
    } else if aiming.aim is some(throw) {
      // This comes first, since a small window may have room for no more.
      if play.voice.stakes(play.game, throw) is some(stakes) {
        <strong class="stakes">{stakes}</strong>
      }
      <p>
        if @is_hinted and hinting.hint is :given(advice) {
          <strong class="advice">{words.prospect(advice.prospect)}</strong>
        }
        <span class="story">{play.voice.story(play.game, throw)}</span>
      </p>
      <button
        class="primary"
        on.click={
          play.throw_as_aimed()
          aiming.point_away_from(throw.fork)
        }
      >
        "Throw"
      </button>
    } else if play.in_the_air is some(throw) {
      <p>{play.voice.story(play.game, throw)}</p>
    } else if play.is_rivals_turn {
      <p class="muted">"{play.voice.name(:second)} is sizing up the tree…"</p>
    } else {
      <p class="muted">
        "Each tag is a branch’s load and its limit. Pick a shoe and aim at a fork to see what would fall. A purple ring means a spill."
      </p>
    }
  </div>
}

// The throws so far, with the latest at the top.
view Diary() {
  <ol id="diary" class="diary" reversed aria-label="The throws so far" tabindex="0">
    for i in reverse 0..play.turns.size {
      turn = play.turns[i]
      story = play.voice.story(turn.game, turn.throw)
      <li class="child-{turn.game.thrower().name}">
        if looking.is_on {
          <button
            class="plain"
            aria-current={looking.place == i}
            on.click={looking.choose_from_list(i)}
          >
            {story}
            <MarkOf turn={turn}/>
          </button>
        } else {
          {story}
        }
      </li>
    }
  </ol>
}

view Hand() {
  <div class="hand child-{play.game.thrower().name}" role="group" aria-label="Shoes to throw">
    for number, shoe in play.game.shoes key number {
      if not play.game.can_throw(number) { continue }
      <button
        class="plain"
        aria-label="{shoe.kind.label}, weighs {shoe.kind.weight}"
        aria-pressed={aiming.shoe == number}
        disabled={not play.can_act}
        on.click={aiming.pick(number)}
      >
        <svg viewBox="-34 -33 68 54" aria-hidden="true"><ShoeArt shoe={shoe}/></svg>
        <span>{shoe.kind.label}</span>
        <b>"{shoe.kind.weight}"</b>
      </button>
    }
  </div>
}
