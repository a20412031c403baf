fn three_attics() -> Earlier {
  Earlier { codes: ["100-major", "110-major-h0.1.0", "120-major"] }
}

fn name_of(typed: Str) -> Name { Name.read(typed) else panic("that name is too long") }
fn labels_of(earlier: Earlier) -> List<Text> { earlier.entries().map(it => it.label()) }

test "a name has up to 40 characters as a reader counts them, without the spaces at its ends" {
  letter = each("a", "é", "e\u{301}", "雨", "🌧️")
  expect Name.read(" \u{a0}{letter.repeat(40)}\u{3000} ")?.text == letter.repeat(40)
  expect Name.read(letter.repeat(41)) is none
}

test "a name takes the place of the number, until it's made blank" {
  var earlier = three_attics()
  entry = earlier.entries()[1]
  earlier.rename(entry, name_of("  Slow tin  "))
  expect labels_of(earlier) == [
    "Your attic 1: 0 holes, 0 pans",
    "Slow tin: 1 hole, 0 pans",
    "Your attic 3: 0 holes, 0 pans",
  ]
  earlier.rename(entry, name_of("  "))
  expect earlier == three_attics()
}

test "an entry of a list that has since been cleared can't touch the attic in its position" {
  stale = three_attics().entries()[0]
  var earlier = Earlier { codes: ["90-minor"] }
  earlier.rename(stale, name_of("Slow tin"))
  earlier.delete(stale)
  expect earlier == Earlier { codes: ["90-minor"] }
}

type Few = Int where 0 <= it < 6
type Change = put_aside(Few) | unreadable(Few) | rename(Few, Few) | delete(Few)

// A change may name any entry that was ever listed, as one from a dialog that was left open can.
test "the list matches a plain one, however late each change comes" (changes: List<Change>) {
  var earlier = three_attics()
  var listed = earlier.entries(), ever_listed = earlier.entries()
  for change in changes {
    match change {
      :put_aside(tempo) => {
        code = "1{tempo}0-major"
        earlier.put_aside(code)
        if not listed.any(it => it.code == code) {
          added = Entry {
            ..earlier.entries()[listed.size],
            code,
            number: ever_listed.size + 1,
            name: none,
          }

          listed.push(added)
          ever_listed.push(added)
        }
      }
      :unreadable(tempo) => earlier.put_aside("1{tempo}0-dorian")
      :rename(which, length) => {
        entry = ever_listed[which % ever_listed.size]
        earlier.rename(entry, name_of("a".repeat(length)))
        for edit it in listed {
          if it.number == entry.number {
            it.name = if length == 0 { none } else { "a".repeat(length) }
          }
        }
      }
      :delete(which) => {
        entry = ever_listed[which % ever_listed.size]
        earlier.delete(entry)
        listed.retain(it => it.number != entry.number)
      }
    }

    expect earlier.entries() == listed
  }
}
