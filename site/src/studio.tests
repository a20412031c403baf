import test_tabs { css, open_tab }

with test_tabs

test "a bare attic starts dry and says what to do, and Undo brings the old one back" {
  tab = open_tab("/")
  tab.click("Play one beat")
  tab.click("Attics")
  tab.click("A bare attic")
  expect tab.count(css(".pan")) == 0 and tab.texts(css(".tally dd")) == ["0", "0", "0", "0"]
  expect tab.has_text(css(".timeline"), "Nothing will spill yet.")
  tab.click("Undo")
  expect tab.count(css(".pan")) == 8 and tab.is_disabled("Undo")
}

test "the moves of one slider are undone together" {
  tab = open_tab("/")
  tab.click("Select pan 2")
  for size in ["9", "10", "11"] { tab.type("Size", size) }
  tab.type("Tipping point", "50")
  tab.click("Undo")
  expect (tab.value("Size"), tab.value("Tipping point")) == ("11", "75")
  tab.click("Undo")
  expect tab.value("Size") == "8" and tab.is_disabled("Undo")
  tab.click("Redo")
  expect tab.value("Size") == "11"
}

test "undoing a new hole leaves nothing selected" {
  tab = open_tab("/")
  tab.click("Poke a hole over column 1")
  expect tab.count(css(".route")) == 1
  tab.click("Undo")
  expect tab.count(css(".route")) == 0 and tab.is_visible("It's a wet evening")
}

test "a new pan has nothing of the old one that had its number" {
  tab = open_tab("/")
  for _ in 0..2 { tab.click("Play one beat") }
  expect tab.count(css("[data-pan='1'] .ring")) == 1
  tab.press_in("Pan 1 on shelf 1, column 2", "delete")
  tab.click("Put a pan on shelf 1, column 1")
  expect tab.count(css("[data-pan='1'] .ring")) == 0
  expect tab.has_text(css(".summary"), "It has 0 drops in it.")
}
