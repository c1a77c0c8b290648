// The whole page. `arriving` and `replying` are imported for their tasks, which start by
// themselves.
import widgets/tooltips
import ./arriving
import ./copying { BrowserCopier, Copier }
import ./keys
import ./masthead { Masthead }
import ./notices { Notices }
import ./panel { Panel }
import ./play
import ./replying
import ./scene { Scene }
import ./thinking { Thinker, Worker }

with Thinker = Worker {}, Copier = BrowserCopier {}

view Page() {
  <main
    class="light"
    style.--dusk="{(100.0 * play.game.lateness()).round()}%"
    on.keydown={keys.press(event)}
  >
    <Masthead/>
    <div class="stage"><Scene/><Notices/></div>
    <Panel/>
    <tooltips.Tooltips/>
  </main>
}
