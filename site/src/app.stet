import ./picture/backdrop { Backdrop }
import ./picture/geometry
import ./picture/pose
import ./picture/wood { Wood }
import ./rules/orchard { Puzzle }

view Page() {
  live deal = Puzzle.windfall.deal
  live game = @deal.game()

  <main class="light">
    <svg
      class="scene"
      viewBox="0 0 {geometry.width} {geometry.height}"
      role="img"
      aria-label="The tree"
    >
      <Backdrop lateness={0.0}/>
      <Wood
        tree={@game.tree}
        species={@deal.species}
        forks={pose.at_rest(@game.tree, @game.shoes).forks}
      />
    </svg>
  </main>
}
