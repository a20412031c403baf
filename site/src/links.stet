// Passes pieces around as links. Opening one begins a visit, which lasts until the piece is changed
// or another takes its place. A piece that's only being visited isn't saved.
import browser
import router
import widgets/toasts
import ./earlier_store
import ./piece_code { decode, encode }
import ./studio

// `earlier_code` is there if the link was to one of the listener's own earlier attics.
data Visit { piece_id: Int, earlier_code: Text? }

// The address can't tell whether there's a visit, since a damaged link stays there, and so does one
// that couldn't be copied.
var visit: Visit? = none
pub live is_visiting = @visit is not none

pub fn open_from_address() {
  code = router.query("attic") else return
  shared = decode(code) else {
    toasts.show("That link is damaged, so this is your own attic.", kind: :warning)
    return
  }

  if shared == studio.piece { return }
  studio.open(shared)
  earlier_code = earlier_store.entries.first_where(entry => entry.piece == shared)?.code
  @visit = Visit { piece_id: studio.piece_id, earlier_code }
  toasts.show("This attic came from a link. Undo goes back to yours.")
}

// An earlier attic's entry may have been deleted during the visit, which leaves no other copy. So
// it's put aside again if another piece has taken its place.
pub fn end_visit() {
  ended = @visit.take() else return
  is_replaced = studio.piece_id != ended.piece_id
  if is_replaced and ended.earlier_code is some(code) { earlier_store.put_aside(code) }
}

// After this, a reload brings back what's saved, and not a link's piece.
pub fn clear_address() {
  if router.query("attic") is not none { router.replace("?") }
}

pub action copy_link() {
  skip if running

  page_address = window.location.href.cut('#').0.cut('?').0
  if await Clipboard.write("{page_address}?attic={encode(studio.piece)}") {
    toasts.show("Copied a link to this attic.", kind: :success)
  } else {
    router.replace("?attic={encode(studio.piece)}")
    toasts.show("The browser wouldn't copy the link, so it's in the address bar.", kind: :warning)
  }
}
