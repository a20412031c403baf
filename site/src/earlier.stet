// The listener's pieces that others have been saved over, and the names that they've been given.
import json { Json }
import unicode
import ./piece { Piece }
import ./piece_code { decode }

pub const longest_name = 40

// The codes are oldest first. Names are kept by position.
pub type Earlier { codes: List<Text> = [], names: Map<Int, Text> = Map() }
pub Earlier is Json

pub data Entry { key position: Int, code: Text, piece: Piece, number: Int, name: Text? }

// A name that's short enough, with no spaces at its ends. It may be empty.
pub type Name { text: Text }

// Returns none if it's too long.
pub fn Name.read(typed: Str) -> Name? {
  text = unicode.trim(typed)
  if unicode.grapheme_count(text) <= longest_name { Name { text } } else { none }
}

pub fn Earlier.new() -> Earlier { Earlier {} }

// An attic that this version can't read has no number.
pub fn Earlier.entries(self) -> List<Entry> {
  var entries = List<Entry>(), number = 0
  for position, code in @codes {
    if decode(code) is some(piece) {
      number += 1
      entries.push(Entry { position, code, piece, number, name: @names.get(position) })
    }
  }

  entries
}

pub fn Entry.label(self) -> Text {
  holes = @piece.layout.holes.size.with_noun("hole", "holes")
  pans = @piece.layout.pans.size.with_noun("pan", "pans")
  "{@name else "Your attic {@number}"}: {holes}, {pans}"
}

pub fn Earlier.put_aside(edit self, code: Str) {
  claim @codes.has(code) and @codes.starts_with(old @codes) and @names == old @names

  if not @codes.has(code) { @codes.push(code) }
}

// Another tab may have changed the list since the entry was read from it.
fn Earlier.has(self, entry: Entry) -> Bool { @codes.get(entry.position) == entry.code }

pub fn Earlier.rename(edit self, entry: Entry, name: Name) {
  claim @codes == old @codes
  claim every other: Int {
    other == entry.position or @names.get(other) == (old @names).get(other)
  }

  if not @has(entry) { return }
  if name.text.is_empty() {
    _ = @names.swap_remove(entry.position)
  } else {
    @names[entry.position] = name.text
  }
}
