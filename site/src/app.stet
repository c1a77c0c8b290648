import ./masthead { Masthead }
import ./panel { Panel }
import ./play
import ./scene { Scene }

view Page() {
  <main class="light" style.--dusk="{(100.0 * play.game.lateness()).round()}%">
    <Masthead/>
    <div class="stage"><Scene/></div>
    <Panel/>
  </main>
}
