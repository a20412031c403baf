import widgets/toasts
import widgets/tooltips
import ./help { Help }
import ./inspector { Inspector }
import ./scene { Scene }
import ./sound_panel { SoundPanel }
import ./speaker { Speaker, WebSpeaker }
import ./tally { Tally }
import ./timeline { Timeline }
import ./toolbar { PieceTools, Transport }

with Speaker = WebSpeaker {}

view Page() {
  <main class="dark" on.keydown={help.run_shortcut(event)}>
    <header>
      <h1>"Pans Under a Leaky Roof"</h1>
      <Transport/>
      <PieceTools/>
    </header>
    <div class="stage">
      <Scene/>
      <Timeline/>
    </div>
    <div class="controls">
      <Inspector/>
      <Tally/>
      <SoundPanel/>
    </div>
    <Help/>
    <toasts.ToastList/>
    <tooltips.Tooltips/>
  </main>
}
