// The box in which the listener chooses the beat after which the piece repeats.
import unicode
import ./layout { Repeat, earliest_repeat, latest_repeat }
import ./studio

pub view RepeatField() {
  var typed = ""
  var is_refused = false

  fn show_setting() {
    @typed = if studio.repeat is some(beat) { "{beat}" } else { "" }
    @is_refused = false
  }

  fn accept() {
    text = unicode.trim(@typed)
    repeat = if text.to_int() is some(beat) { Repeat.of(beat) } else { none }
    if repeat is none and not text.is_empty() {
      @is_refused = true
      return
    }

    studio.set_repeat(repeat)
    show_setting()
  }

  // Undo, another tab or another attic can change the setting too.
  task follow_setting {
    restart on studio.repeat, studio.piece_id

    show_setting()
  }

  <div class="repeat">
    <label>
      "Repeat after beat"
      <input
        inputmode="numeric"
        enterkeyhint="done"
        autocomplete="off"
        placeholder="No repeat"
        aria-invalid={@is_refused}
        value={edit @typed}
        on.change={accept()}
      />
    </label>
    if @is_refused {
      <p class="danger" role="alert">
        "That wasn't taken. Type a whole number from {earliest_repeat} to {latest_repeat}, "
        "or leave it blank for no repeat."
      </p>
    }
  </div>
}
