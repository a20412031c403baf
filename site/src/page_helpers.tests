import json
import test_tabs { BrowserTab, css }
import ./score { Sound }
import ./speaker { Speaker }

// With this in place of the browser's sound, a test doesn't need Chromium to play beats.
pub data FakeSpeaker {}

pub FakeSpeaker is Speaker {
  fn play_beat(self, _sounds: [Sound], _seconds: F64) {}
  fn play_now(self, _sound: Sound) {}
  fn set_levels(self, _volume: F64, _rain: F64) {}
}

pub fn play_beats(tab: BrowserTab, count: Int) {
  for _ in 0..count { tab.click("Play one beat") }
}

pub fn pick_attic(tab: BrowserTab, label: Str) {
  tab.click("Attics")
  tab.click(label)
}

pub fn code_shown(tab: BrowserTab) -> Text {
  tab.click("Copy a link")
  (tab.copied() else "").cut('=').1 else panic("no link was copied")
}

pub fn open_list(tab: BrowserTab) { pick_attic(tab, "Name or delete your attics…") }

pub fn delete_attic(tab: BrowserTab, label: Str) {
  open_list(tab)
  for button in ["Delete {label}", "Delete", "Close"] { tab.click(button) }
}

pub fn give_cue(tab: BrowserTab, number: Int, beat: Int) {
  tab.click("Select pan {number}")
  tab.type("Tip it on beat", "{beat}")
  tab.click("Keep as a cue")
}

pub fn repeat_after(tab: BrowserTab, typed: Str) {
  tab.type("Repeat after beat", typed)
  tab.press("enter")
}

// Saves a piece, as another tab would.
pub fn store_code(tab: BrowserTab, code: Str) { tab.store(:local, "attic", json.encode(code)) }

pub fn stored_code(tab: BrowserTab) -> Text? { json.decode<Text>(try tab.stored(:local, "attic")) }

pub fn counter(tab: BrowserTab) -> Text { tab.texts(css(".beat")).join("") }

// The drops that are in, falling, in pans and on the floor.
pub fn tally(tab: BrowserTab) -> List<Text> { tab.texts(css(".tally dd")) }

pub fn is_tipping(tab: BrowserTab, number: Int) -> Bool {
  count = tab.count(css("[data-pan='{number}'] .tipping"))
  expect count <= 1
  count == 1
}

// The size advice's lines and buttons, in order.
pub fn advice(tab: BrowserTab) -> List<Text> { tab.texts(css(".advice :is(p, button)")) }

// What the lanes say about their cues, from pan 1 on.
pub fn cue_statuses(tab: BrowserTab) -> List<Text> { tab.texts(css(".lane .cue-status")) }

pub fn next_spill(tab: BrowserTab, number: Int) -> Text {
  tab.texts(css("[data-lane='{number}'] .next")).join("")
}
