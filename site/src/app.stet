import widgets/tooltips
import ./scene { Scene }
import ./tally { Tally }
import ./toolbar { Transport }

view Page() {
  <main class="dark">
    <header>
      <h1>"Pans Under a Leaky Roof"</h1>
      <Transport/>
    </header>
    <div class="stage">
      <Scene/>
    </div>
    <div class="controls">
      <Tally/>
    </div>
    <tooltips.Tooltips/>
  </main>
}
