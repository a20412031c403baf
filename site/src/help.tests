import test_tabs { css, open_tab }

with test_tabs

test "the shortcuts do what the help says" {
  tab = open_tab("/")
  tab.press("p")
  expect tab.is_visible("Pause")
  tab.press("n")
  expect tab.is_visible("Let it rain") and tab.is_visible("Beat 2")
  tab.press("r")
  expect tab.is_visible("Beat 0")

  tab.click("Poke a hole over column 1")
  tab.press("ctrl+z")
  expect tab.count(css(".hole")) == 4
  tab.press("ctrl+shift+z")
  expect tab.count(css(".hole")) == 5

  tab.press("?")
  expect tab.count(css("dialog")) == 1
  tab.click("Close")
  expect tab.count(css("dialog")) == 0
}

test "a letter typed in the beat's field isn't a shortcut" {
  tab = open_tab("/")
  tab.click("Select pan 1")
  tab.press_in("Tip it on beat", "n")
  expect tab.is_visible("Beat 0")
}

test "holding P starts the rain once" {
  tab = open_tab("/")
  tab.key_down("p")
  for _ in 0..9 { tab.key_repeat("p") }
  expect tab.is_visible("Pause") and tab.texts(css(".beat")) == ["Beat 1"]
}
