import widgets/dialog
import widgets/toasts
import widgets/tooltips
import ./attic { Attic }
import ./cue_panel
import ./cues
import ./earlier { Earlier }
import ./earlier_dialog { EarlierDialog }
import ./earlier_store
import ./help { Help }
import ./inspector { Inspector }
import ./links
import ./playback
import ./saving  // Its task loads and saves the piece.
import ./scene { Scene }
import ./sound_panel { SoundPanel }
import ./speaker { Speaker, WebSpeaker }
import ./studio
import ./suggestion
import ./tally { Tally }
import ./timeline { Timeline }
import ./toolbar { PieceTools, Transport }

with Speaker = WebSpeaker {}

// An Attic can't lose a drop, so the page could only lose one by making a new Attic. It does that
// just when it loads or goes round, and when the listener starts over, hears a cue or opens another
// piece. Cues and next time round's sizes are judged in a dry attic too, but that never comes out.
claim never uses Attic.new except [
  studio.first_attic,
  studio.start_over,
  Attic.play,
  cues.reports_from_start,
  suggestion.suggest_size_from_start,
]

// Nothing is played or predicted without regard to the repeat.
claim never uses Attic.move_water except [Attic.play]

claim never uses studio.start_over except [
  studio.open,
  toolbar.StartOver,
  help.run_shortcut,
  playback.hear,
]

claim never uses studio.open except [toolbar.AtticsMenu, links.open_from_address]
claim never uses playback.hear except [cue_panel.CuePanel]

// An earlier attic is deleted only once the listener has said yes.
claim before earlier_store.delete(_) { dialog.confirm returned true }
claim never uses Earlier.delete except [earlier_store.delete]

view Page() {
  <main class="dark" on.keydown={help.run_shortcut(event)}>
    <header>
      <h1>"Pans Under a Leaky Roof"</h1>
      <Transport/>
      <PieceTools/>
    </header>
    <div class="stage">
      <Scene/>
      <Timeline/>
    </div>
    <div class="controls">
      <Inspector/>
      <Tally/>
      <SoundPanel/>
    </div>
    <Help/>
    <EarlierDialog/>
    <dialog.ConfirmDialog/>
    <toasts.ToastList/>
    <tooltips.Tooltips/>
  </main>
}
