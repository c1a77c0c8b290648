import ./panel { Panel }
import ./scene { Scene }

view Page() {
  <main class="light">
    <header class="masthead"><h1>"Both Shoes Up the Tree"</h1></header>
    <div class="stage"><Scene/></div>
    <Panel/>
  </main>
}
