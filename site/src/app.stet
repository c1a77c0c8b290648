import ./panel { Panel }
import ./play
import ./scene { Scene }

view Page() {
  <main class="light" style.--dusk="{(100.0 * play.game.lateness()).round()}%">
    <header class="masthead"><h1>"Both Shoes Up the Tree"</h1></header>
    <div class="stage"><Scene/></div>
    <Panel/>
  </main>
}
