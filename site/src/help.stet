// The keyboard shortcuts, and the dialog that explains them and the attic.
import widgets/dialog
import widgets/shortcuts
import ./playback
import ./studio

type Shortcut = play | step | start_over | undo | redo | help

const commands = [
  shortcuts.Command { id: Shortcut.play, label: "Play or pause", keys: "p" },
  shortcuts.Command { id: Shortcut.step, label: "Play one beat", keys: "n" },
  shortcuts.Command { id: Shortcut.start_over, label: "Start over with dry pans", keys: "r" },
  shortcuts.Command { id: Shortcut.undo, label: "Undo", keys: "mod+z" },
  shortcuts.Command { id: Shortcut.redo, label: "Redo", keys: "mod+shift+z" },
  shortcuts.Command { id: Shortcut.help, label: "Show this help", keys: "?" },
]

var listener = shortcuts.Listener()
var is_open = false

pub fn open() { @is_open = true }

pub fn run_shortcut(event: KeyEvent) {
  shortcut = @listener.press(event, commands) else return
  match shortcut {
    :play => if not event.repeat { playback.toggle() }
    :step => playback.step()
    :start_over => studio.start_over()
    :undo => studio.undo_change()
    :redo => studio.redo_change()
    :help => open()
  }
}

pub view Help() {
  if @is_open {
    <dialog.Dialog aria-label="How the attic works" on.close={@is_open = false}>
      <h2 tabindex="-1" autofocus>"How the attic works"</h2>
      <p>
        "Water falls one shelf each beat, and plays the first pan in its way. "
        "Larger pans sound lower, and water bends them lower still."
      </p>
      <p>
        "When the water reaches the dotted line, the pan tips all of it out. "
        "If that lands in another pan, you hear a run of notes and a chord."
      </p>
      <p>
        "To time a spill, click a beat in a pan's lane of the timeline. "
        "The notches mark the beats that some size of that pan can reach."
      </p>
      <p>
        <strong>"Keep as a cue"</strong>
        " keeps the beat that you typed for a pan, from 1 to 512. The cue is met if the pan, with "
        "the present settings, would tip on that beat after Start over. "
        <strong>"Hear it"</strong>
        " starts over, and plays from eight beats before the cue."
      </p>
      <p>
        "For a missed cue, "
        <strong>"Find a plan"</strong>
        " looks for the fewest changes that meet it and leave every met cue met. It may change the "
        "pan's size, the size of one pan upstream, and the starting beat of one hole upstream. "
        "Upstream means that its water reaches this pan. It also keeps each cue that would be met "
        "with no repeat. Nothing changes until you use the plan, and one Undo takes it back."
      </p>
      <p>
        <strong>"Repeat after beat"</strong>
        " keeps the piece going round. Type a beat from 8 to 512 and press Enter, or leave it blank "
        "for no repeat. After that beat comes beat 1, with everything dry. Later beats never come, "
        "so the timeline shades them, and a cue on one is missed. If a size would tip on your beat "
        "only this time round, or the beat has passed, the advice looks for one for next time round."
      </p>
      <p>
        "In the attic, the arrow keys go from place to place. "
        "Enter adds or selects, Shift with an arrow moves, and Delete removes."
      </p>
      <shortcuts.Sheet commands={commands}/>
      <footer><button on.click={@is_open = false}>"Close"</button></footer>
    </dialog.Dialog>
  }
}
