// Keeps the listener's piece in the browser, and passes pieces around as links.
import browser
import router
import storage
import widgets/toasts
import ./earlier { Earlier, Entry, Name }
import ./piece { Piece, Preset }
import ./piece_code { decode, encode }
import ./studio

live saved = storage.slot("attic", "", on.outside_change: follow_other_tab())
live earlier = storage.slot("earlier-attics", Earlier(), on.outside_change: mend_earlier())
pub live earlier_entries = @earlier.value.entries()

// The id that the saved piece has in this tab's studio.
var saved_id = 0

// The position and code of the attic that this tab last put aside.
var last_put_aside: (Int, Text)? = none

// Whether this tab shows a link's piece, which hasn't been changed. The address can't tell, since
// a damaged link stays there, and so does one that couldn't be copied.
var is_visiting = false

task keep_saved {
  if decode(@saved.value) is some(own) { studio.restore(own) }
  if router.query("attic") is some(code) { open_link(code) }
  loop {
    seen = copy studio.piece
    seen_id = studio.piece_id
    visited = visited_entry()
    await until studio.piece != seen

    // An earlier attic that's open from a link isn't saved, and its entry may have been deleted.
    if visited is some(entry) and studio.piece_id != seen_id { put_aside(entry.code) }

    @is_visiting = false
    if decode(@saved.value) == studio.piece { @saved_id = studio.piece_id } else { save() }

    // A reload should now bring back the change, and not the link's piece.
    if router.query("attic") is not none { router.replace("?") }
  }
}

fn visited_entry() -> Entry? {
  if not @is_visiting { return none }
  @earlier_entries.first_where(entry => entry.piece == studio.piece)
}

// Unless this piece is a change to the saved one, that one has to be put aside first.
fn save() {
  is_replacing = studio.piece_id != @saved_id or decode(@saved.value) is none
  if is_replacing and not put_saved_aside() { return }
  @saved_id = studio.piece_id
  @saved.set(encode(studio.piece))
}

// Returns false if there was no room, which the slot tells the listener.
fn put_saved_aside() -> Bool {
  code = copy @saved.value
  if code.is_empty() or Preset.all.any(preset => decode(code) == preset.piece()) { return true }
  put_aside(code)
  not @earlier.has_failed
}

fn put_aside(code: Str) {
  @last_put_aside = (@earlier.change(it => it.put_aside(code)), code)
}

// Storage has no lock, so a tab that saves the list at the same instant can leave out the attic
// that this one added. If the whole list has gone, the listener has cleared it.
fn mend_earlier() {
  if @earlier.found is none { @last_put_aside = none }
  (position, code) = @last_put_aside else return
  if @earlier.value.has_lost(position, code) { put_aside(code) }
}

pub fn rename(entry: Entry, name: Name) { @earlier.change(it => it.rename(entry, name)) }
pub fn delete(entry: Entry) { @earlier.change(it => it.delete(entry)) }

// A link's piece isn't saved over the listener's own until it's changed.
fn open_link(code: Str) {
  if decode(code) is some(shared) {
    if shared == studio.piece { return }
    studio.open(shared)
    @is_visiting = true
    toasts.show("This attic came from a link. Undo goes back to yours.")
  } else {
    toasts.show("That link is damaged, so this is your own attic.", kind: :warning)
  }
}

fn follow_other_tab() {
  own = decode(@saved.value) else return
  if @is_visiting { studio.let_undo_return_to(own) } else { studio.restore(own) }
}

pub action copy_link() {
  skip if running

  page_address = window.location.href.cut('#').0.cut('?').0
  if await Clipboard.write("{page_address}?attic={encode(studio.piece)}") {
    toasts.show("Copied a link to this attic.", kind: :success)
  } else {
    router.replace("?attic={encode(studio.piece)}")
    toasts.show("The browser wouldn't copy the link, so it's in the address bar.", kind: :warning)
  }
}
