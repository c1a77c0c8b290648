// The controls for looking back at a throw.
import icons { Icon }
import ./looking
import ./play
import ./rules/bout { Turn }
import ./words

pub view LookBack(place: Size, turn: Turn) {
  <div class="stepper child-{turn.game.thrower().name}">
    <Step by_throws={-1}>"Previous"</Step>
    <h2 role="status">"Throw {place + 1} of {play.turns.size}"</h2>
    // In a narrow window this takes the place of "Look back", and a quick tap on it is still meant.
    <Step id="next-throw" by_throws={1} data-allow-double-press="">"Next"</Step>
  </div>
  <div class="summary">
    <p class="judgment" aria-live="polite"><MarkOf turn={turn}/></p>
    <button class="primary" on.click={looking.finish()}>"Done"</button>
  </div>
  <div class="actions">
    <button disabled={not looking.can_try} on.click={looking.try_from_here()}>
      "Try from here"
    </button>
    if looking.better is not none {
      <button aria-pressed={looking.is_showing_better} on.click={looking.toggle_better()}>
        "Show better throw"
      </button>
    }
  </div>
  <p class="telling" aria-live="polite">
    // The mark is still that of the throw that was made, so this says which that was.
    if looking.is_showing_better {
      <strong class="instead">{words.instead_of(turn.game, turn.throw)}</strong>
    }
    if looking.throw is some(throw) {
      <span class="story">{play.voice.story(turn.game, throw)}</span>
    }
  </p>
}

// At the end of the game it isn't `disabled`, which would take the focus away.
view Step(by_throws: Int, children: view(), ...button) {
  <button aria-disabled={not looking.can_step(by_throws)} on.click={looking.step(by_throws)} ...>
    children()
  </button>
}

pub view MarkOf(turn: Turn) {
  if looking.judgment_of(turn)?.mark is some(mark) {
    <span class="mark" class.slip={mark.is_slip()}>
      if mark.is_slip() {
        <span role="img" aria-label="Slip"><Icon name={icons.triangle_alert}/></span>
      }
      {words.mark(mark)}
    </span>
  } else {
    <span class="mark muted">"Thinking…"</span>
  }
}
