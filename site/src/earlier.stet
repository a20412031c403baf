// The listener's pieces that others have been saved over, and the names that they've been given.
import json { Json }
import unicode
import ./piece { Piece }
import ./piece_code { decode }

pub const longest_name = 40

// The codes are oldest first. A deleted one is left blank, so that a position means the same attic
// in every tab, and is never used again. Names are kept by position.
pub type Earlier { codes: List<Text> = [], names: Map<Int, Text> = Map() }
pub Earlier is Json

pub data Entry { key position: Int, code: Text, piece: Piece, number: Int, name: Text? }

// A name that's short enough, with no spaces at its ends. It may be empty.
pub type Name { text: Text }

// Returns none if it's too long.
pub fn Name.read(typed: Str) -> Name? {
  text = unicode.trim(typed)
  if unicode.grapheme_count(text) <= longest_name { Name { text } } else { none }
}

pub fn Earlier.new() -> Earlier { Earlier {} }

// A deleted attic still takes up its number. One that this version can't read has none.
pub fn Earlier.entries(self) -> List<Entry> {
  var entries = List<Entry>(), number = 0
  for position, code in @codes {
    if code.is_empty() {
      number += 1
    } else if decode(code) is some(piece) {
      number += 1
      entries.push(Entry { position, code, piece, number, name: @names.get(position) })
    }
  }

  entries
}

pub fn Entry.label(self) -> Text {
  holes = @piece.layout.holes.size.with_noun("hole", "holes")
  pans = @piece.layout.pans.size.with_noun("pan", "pans")
  "{@name else "Your attic {@number}"}: {holes}, {pans}"
}

// Returns its position.
pub fn Earlier.put_aside(edit self, code: Str) -> ignorable Int {
  claim @codes.get(result) == code and @codes.starts_with(old @codes) and @names == old @names

  if @codes.find(code) is some(position) { return position }
  @codes.push(code)
  @codes.size - 1
}

// Whether an attic that was put aside at this position has gone without being deleted.
pub fn Earlier.has_lost(self, position: Int, code: Str) -> Bool {
  not @codes.has(code) and @codes.get(position) != ""
}

// Another tab may have changed the list since the entry was read from it.
fn Earlier.has(self, entry: Entry) -> Bool { @codes.get(entry.position) == entry.code }

pub fn Earlier.rename(edit self, entry: Entry, name: Name) {
  claim @codes == old @codes
  claim every other: Int {
    other == entry.position or @names.get(other) == (old @names).get(other)
  }

  if not @has(entry) { return }
  if name.text.is_empty() {
    _ = @names.swap_remove(entry.position)
  } else {
    @names[entry.position] = name.text
  }
}

pub fn Earlier.delete(edit self, entry: Entry) {
  claim @codes.size == old @codes.size

  // That very attic goes, with its name, and every other keeps its position and its name.
  claim every at in 0..@codes.size {
    if at == entry.position and (old @codes)[at] == entry.code {
      @codes[at].is_empty() and not @names.has(at)
    } else {
      @codes[at] == (old @codes)[at] and @names.get(at) == (old @names).get(at)
    }
  }

  if not @has(entry) { return }
  @codes[entry.position] = ""
  _ = @names.swap_remove(entry.position)
}
