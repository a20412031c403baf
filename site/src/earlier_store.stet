// Keeps the listener's earlier attics in the browser.
import storage
import ./earlier { Earlier, Entry, Name }

live earlier = storage.slot("earlier-attics", Earlier(), on.outside_change: mend())
pub live entries = @earlier.value.entries()

// The position and code of the attic that this tab last put aside.
var last_put_aside: (Int, Text)? = none

// Returns false if there was no room, which the slot tells the listener.
pub fn put_aside(code: Str) -> ignorable Bool {
  @last_put_aside = (@earlier.change(it => it.put_aside(code)), code)
  not @earlier.has_failed
}

// Storage has no lock, so a tab that saves the list at the same instant can leave out the attic
// that this one added. If the whole list has gone, the listener has cleared it.
fn mend() {
  if @earlier.found is none { @last_put_aside = none }
  (position, code) = @last_put_aside else return
  if @earlier.value.has_lost(position, code) { put_aside(code) }
}

pub fn rename(entry: Entry, name: Name) { @earlier.change(it => it.rename(entry, name)) }
pub fn delete(entry: Entry) { @earlier.change(it => it.delete(entry)) }
