import ./rules/orchard { Puzzle }
import ./scene { Scene }

view Page() {
  live deal = Puzzle.windfall.deal

  <main class="light"><Scene game={@deal.game()} species={@deal.species}/></main>
}
