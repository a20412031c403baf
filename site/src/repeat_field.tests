import test_tabs { BrowserTab, css, open_tab, role, wait }
import ./page_helpers {
  FakeSpeaker, code_shown, counter, is_tipping, pick_attic, play_beats, repeat_after, store_code,
  tally,
}
import ./speaker { Speaker }

with test_tabs, Speaker = FakeSpeaker {}

const box = "Repeat after beat"

const reason =
  "That wasn't taken. Type a whole number from 8 to 512, or leave it blank for no repeat."

test "the beat after the repeat is a dry beat 1, and the piece goes on as it began" {
  tab = open_tab("/")
  repeat_after(tab, "40")
  play_beats(tab, 40)
  expect counter(tab) == "Beat 40 of 40" and tally(tab) == ["48", "1", "47", "0"]
  play_beats(tab, 1)
  expect counter(tab) == "Beat 1 of 40" and tally(tab) == ["1", "1", "0", "0"]
  play_beats(tab, 16)
  expect not is_tipping(tab, 2)
  play_beats(tab, 1)
  expect counter(tab) == "Beat 18 of 40"
    and is_tipping(tab, 2)
    and tally(tab) == ["22", "7", "15", "0"]
}

test "each time round has the same notes as a piece with no repeat begins with, on time" {
  tab = open_tab("/")
  play_beats(tab, 20)
  opening = Speaker.play_beat.calls.map(call => call.args.sounds)
  tab.click("Start over")
  repeat_after(tab, "20")
  tab.click("Let it rain")

  // This stays 10 ms ahead of each beat, so one that's early or late would be counted wrongly.
  wait(1m / 168 - 10ms)
  for played in 1..60 {
    expect counter(tab) == "Beat {(played - 1) % 20 + 1} of 20"
    wait(20ms)
    expect counter(tab) == "Beat {played % 20 + 1} of 20"
    wait(1m / 168 - 20ms)
  }

  expect Speaker.play_beat.calls.map(call => call.args.sounds)[20..] == opening + opening + opening
  pan_5 = opening[19].filter(sound => sound.column == 2)
  expect pan_5.count(sound => sound.voice is :swell(_)) == 3
  expect pan_5.filter(it => it.voice is :ring(_, _)).map(it => it.beats_late) == [0.0, 0.5, 1.0]
}

test "a repeat that's already past keeps the beat and the water, and the next beat is 1" {
  tab = open_tab("/")
  play_beats(tab, 50)
  repeat_after(tab, "32")
  expect counter(tab) == "Beat 50" and tally(tab) == ["61", "2", "59", "0"]
  play_beats(tab, 1)
  expect counter(tab) == "Beat 1 of 32" and tally(tab) == ["1", "1", "0", "0"]
}

test "only a blank, or a whole number from 8 to 512, is taken" {
  tab = open_tab("/")
  repeat_after(tab, "64")
  for nonsense in ["7", "513", "12.5", "soon", "0", "-8", "6 4", "99999999999999999999"] {
    repeat_after(tab, nonsense)
    expect tab.texts(role(:alert)).has(reason) and counter(tab) == "Beat 0 of 64"
    repeat_after(tab, "64")
    expect not tab.is_visible(reason)
  }

  for (typed, shown) in [("8", "8"), ("512", "512"), (" 064 ", "64")] {
    repeat_after(tab, typed)
    expect counter(tab) == "Beat 0 of {shown}" and tab.value(box) == shown
  }

  repeat_after(tab, each("", "  "))
  expect counter(tab) == "Beat 0" and not tab.is_visible(reason)
}

test "what's typed waits, through passing beats, for Enter or for leaving the box" {
  tab = open_tab("/?attic=60-major")
  tab.click("Let it rain")
  tab.type(box, "16")
  wait(2.5s)
  expect counter(tab) == "Beat 3" and tab.value(box) == "16"
  key = each("enter", "tab")
  tab.press(key)
  expect counter(tab) == "Beat 3 of 16" and tab.is_focused(box) == (key == "enter")
  wait(0.6s)
  expect counter(tab) == "Beat 4 of 16"
}

test "a refusal goes when Undo or another attic fills the box" {
  tab = open_tab("/")
  repeat_after(tab, "64")
  repeat_after(tab, "7")
  tab.click("Undo")
  expect tab.value(box) == "" and not tab.is_visible(reason) and tab.is_disabled("Undo")
  repeat_after(tab, "7")
  expect tab.is_visible(reason)
  pick_attic(tab, "Downpour")
  expect tab.value(box) == "" and not tab.is_visible(reason)
}

test "setting the repeat is a step of Undo, and going round isn't" {
  tab = open_tab("/")
  repeat_after(tab, "40")
  play_beats(tab, 41)
  tab.click("Undo")
  expect counter(tab) == "Beat 1" and tally(tab) == ["1", "1", "0", "0"] and tab.is_disabled("Undo")
  play_beats(tab, 40)
  expect counter(tab) == "Beat 41" and tally(tab) == ["50", "3", "47", "0"]
}

test "each change of the repeat is a step of its own" {
  tab = open_tab("/")
  for typed in ["40", "48", "048", ""] { repeat_after(tab, typed) }
  for shown in ["48", "40", ""] {
    tab.click("Undo")
    expect tab.value(box) == shown
  }

  expect tab.is_disabled("Undo")
}

test "an edit and the selection outlast going round" {
  tab = open_tab("/")
  repeat_after(tab, "40")
  play_beats(tab, 10)
  tab.click("Select pan 2")
  tab.type("Size", "13")
  play_beats(tab, 59)
  expect not is_tipping(tab, 2)
  play_beats(tab, 1)
  expect counter(tab) == "Beat 30 of 40" and is_tipping(tab, 2)
  expect tab.texts(css(".inspector h2")) == ["Pan 2"] and tab.value("Size") == "13"
}

test "the repeat is kept by a reload, other tabs, a link and an earlier attic" {
  (tab, already_open) = (open_tab("/"), open_tab("/"))
  repeat_after(tab, "64")
  tab.reload()
  linked = open_tab("/?attic={code_shown(tab)}", browser: "other")
  for it in [tab, already_open, open_tab("/"), linked] {
    expect counter(it) == "Beat 0 of 64" and it.value(box) == "64"
  }

  for preset in ["Downpour", "Evening shower", "The staircase", "Past midnight", "A bare attic"] {
    pick_attic(tab, preset)
    expect counter(tab) == "Beat 0" and tab.value(box) == ""
  }

  pick_attic(tab, "Your attic 1: 4 holes, 8 pans")
  expect counter(tab) == "Beat 0 of 64" and tab.value(box) == "64"
}

test "a link or a save from before there were repeats has none" {
  code = "120-major-h1.4.0-p1.0.1.copper.24.50.right.46"
  tab = open_tab("/")
  repeat_after(tab, "40")
  if each(true, false) { tab.visit("/?attic={code}") } else { store_code(tab, code) }

  expect counter(tab) == "Beat 0" and tab.value(box) == ""
  expect tab.is_visible("Cue 46: met") and code_shown(tab) == code
}

test "the keys reach the box from Tempo, and its letters aren't shortcuts" {
  tab = open_tab("/")
  tab.focus("Tempo")
  for _ in 0..2 { tab.press("tab") }
  expect tab.is_focused(box)
  for key in ["n", "p", "backspace", "backspace", "8", "enter", "tab"] { tab.press(key) }
  expect counter(tab) == "Beat 0 of 8"
  for _ in 0..9 { tab.press("n") }
  expect counter(tab) == "Beat 1 of 8"
}

test "on a phone the box and its refusal fit, and the longest count stays beside the buttons" {
  tab = open_tab("/?attic=60-major-h0.4.0-p1.0.0.tin.40.100.down.512")
  tab.resize(340, 700)
  repeat_after(tab, "512")
  tab.click("Select pan 1")
  for button in ["Hear it", "Pause"] { tab.click(button) }
  repeat_after(tab, "soon")
  expect counter(tab) == "Beat 504 of 512" and tab.is_visible(reason)
  expect tab.texts(css(".lane .next")) == ["next time round, beat 158"]
  for part in ["html", ".repeat", ".timeline"] { expect not tab.overflows_horizontally(css(part)) }
  expect tab.bounding_box(css(".beat")).y - tab.bounding_box(css(".play")).y < 20.0
}
