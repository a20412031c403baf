// Keeps the listener's piece in the browser. No attic that they made is lost, since the saved one
// is overwritten only by a change to it, or once it has been put aside.
import storage
import ./earlier_store
import ./links
import ./piece { Preset }
import ./piece_code { decode, encode }
import ./studio

live saved = storage.slot("attic", "", on.outside_change: follow_other_tab())

// The id that the saved piece has in this tab's studio.
var saved_id = 0

task keep_saved {
  if decode(@saved.value) is some(own) { studio.restore(own) }
  links.open_from_address()
  loop {
    seen = copy studio.piece
    await until studio.piece != seen
    links.end_visit()
    save()
    links.clear_address()
  }
}

fn save() {
  own = decode(@saved.value)
  if own != studio.piece {
    is_change_to_saved = own is not none and studio.piece_id == @saved_id
    if not is_change_to_saved and not put_saved_aside() { return }
    @saved.set(encode(studio.piece))
  }

  @saved_id = studio.piece_id
}

// Returns false if there was no room. A ready-made attic needs none.
fn put_saved_aside() -> Bool {
  code = copy @saved.value
  if code.is_empty() or Preset.all.any(preset => decode(code) == preset.piece()) { return true }
  earlier_store.put_aside(code)
}

fn follow_other_tab() {
  own = decode(@saved.value) else return
  if links.is_visiting { studio.let_undo_return_to(own) } else { studio.restore(own) }
}
