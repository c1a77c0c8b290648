// The orchard, where a tree is chosen.
import icons { Icon }
import widgets/dialog
import ./picture/wood { Sketch }
import ./play
import ./rules/orchard { Puzzle }
import ./saving

pub view Chooser(on.close) {
  <dialog.Dialog class="orchard" aria-label="The orchard" on.close={on.close()}>
    <header>
      <h2>"The orchard"</h2>
      <button class="ghost icon" aria-label="Close" on.click={on.close()}>
        <Icon name={icons.x}/>
      </button>
    </header>
    <p class="muted">
      "Each of these trees has a sure win, if you can find it. Beat Pip for one star, Mo for two, or Wren for three."
    </p>
    <div class="plots">
      for puzzle in Puzzle.all { <Plot puzzle={puzzle} on.choose={on.close()}/> }
      <button
        class="plain plot"
        on.click={
          play.visit_wild_tree()
          on.close()
        }
      >
        <span class="portrait wild"><Icon name={icons.dices}/></span>
        <b>"A wild tree"</b>
        <small>"New each time, with no promises"</small>
      </button>
    </div>
  </dialog.Dialog>
}

view Plot(puzzle: Puzzle, on.choose) {
  live stars = saving.trophies.value.stars(puzzle)
  live is_current = play.bout.site == :puzzle(puzzle)

  <button
    class="plain plot"
    aria-current={@is_current}
    on.click={
      play.visit(:puzzle(puzzle))
      on.choose()
    }
  >
    <span class="portrait"><Sketch game={puzzle.deal.game()} species={puzzle.deal.species}/></span>
    <b>{puzzle.title}</b>
    <small>"Win in {puzzle.par}"</small>
    <span class="stars" role="img" aria-label="{@stars} of 3 stars">
      "{"★".repeat(@stars)}{"☆".repeat(3 - @stars)}"
    </span>
  </button>
}
