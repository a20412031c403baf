import test_tabs { css, open_tab }
import ./page_helpers { FakeSpeaker, counter }
import ./speaker { Speaker }

with test_tabs, Speaker = FakeSpeaker {}

test "the shortcuts do what the help says" {
  tab = open_tab("/")
  tab.press("p")
  expect tab.is_visible("Pause")
  tab.press("n")
  expect tab.is_visible("Let it rain") and counter(tab) == "Beat 2"
  tab.press("r")
  expect counter(tab) == "Beat 0"

  tab.click("Poke a hole over column 1")
  tab.press("ctrl+z")
  expect tab.count(css(".hole")) == 4
  tab.press("ctrl+shift+z")
  expect tab.count(css(".hole")) == 5

  tab.press("?")
  expect tab.count(css("dialog")) == 1
  tab.click("Close")
  expect tab.count(css("dialog")) == 0
}

test "a letter typed in the beat's field isn't a shortcut" {
  tab = open_tab("/")
  tab.click("Select pan 1")
  tab.press_in("Tip it on beat", "n")
  expect counter(tab) == "Beat 0"
}

test "holding P starts the rain once" {
  tab = open_tab("/")
  tab.key_down("p")
  for _ in 0..9 { tab.key_repeat("p") }
  expect tab.is_visible("Pause") and counter(tab) == "Beat 1"
}

test "a held shortcut acts once, unless it steps through beats or changes" {
  (keys, presses) =
    [("p", 1), ("r", 1), ("?", 1), ("n", 4), ("ctrl+z", 4), ("ctrl+shift+z", 4)][each(0..6)]
  (held, pressed) = (open_tab("/"), open_tab("/", browser: "other"))
  for tab in [held, pressed] {
    for column in 1..=9 { tab.press_in(css("#place-2-{column}"), "enter") }
    for _ in 0..4 { tab.click("Undo") }
    tab.press("n")
  }

  for key in keys.split('+') { held.key_down(key) }
  for _ in 0..3 { held.key_repeat(keys[keys.size - 1..]) }
  for _ in 0..presses { pressed.press(keys) }
  expect held.screen() == pressed.screen()
}

test "the help explains cues, plans, hearing a cue and the repeat" {
  tab = open_tab("/")
  tab.click("Help")
  expect tab.texts(css("dialog strong"))
    == ["Keep as a cue", "Hear it", "Find a plan", "Repeat after beat"]
  expect tab.has_text(css("dialog"), "would tip on that beat after Start over")
  expect tab.has_text(css("dialog"), "After that beat comes beat 1, with everything dry.")
}
