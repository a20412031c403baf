fn three_attics() -> Earlier {
  Earlier { codes: ["100-major", "110-major-h0.1.0", "120-major"] }
}

fn name_of(typed: Str) -> Name { Name.read(typed) else panic("that name is too long") }
fn labels_of(earlier: Earlier) -> List<Text> { earlier.entries().map(it => it.label()) }

test "a name has up to 40 characters as a reader counts them, without the spaces at its ends" {
  letter = each("a", "é", "e\u{301}", "雨", "🌧️")
  expect Name.read(" \u{a0}{letter.repeat(40)}\u{3000} ")?.text == letter.repeat(40)
  expect Name.read(letter.repeat(41)) is none
}

test "a name takes the place of the number, until it's made blank" {
  var earlier = three_attics()
  entry = earlier.entries()[1]
  earlier.rename(entry, name_of("  Slow tin  "))
  expect labels_of(earlier) == [
    "Your attic 1: 0 holes, 0 pans",
    "Slow tin: 1 hole, 0 pans",
    "Your attic 3: 0 holes, 0 pans",
  ]
  earlier.rename(entry, name_of("  "))
  expect earlier == three_attics()
}
